import ./screen { Picture }

view Page() {
  <main class="dark">
    <header class="masthead">
      <h1>"The Long " <em>"Door Hold"</em></h1>
      <p>"World Series of Obligation, from Courtesy Plaza"</p>
    </header>
    <div class="stage"><Picture/></div>
  </main>
}
