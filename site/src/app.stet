import widgets/shortcuts
import ./controls { Controls }
import ./screen { Picture }
import ./studio

view Page() {
  var listener = shortcuts.Listener()

  <main
    class="dark"
    on.keydown={if @listener.press(event, controls.commands) is some(id) { controls.operate(id) }}
  >
    <header class="masthead">
      <h1>"The Long " <em>"Door Hold"</em></h1>
      <p>"World Series of Obligation, from Courtesy Plaza"</p>
    </header>
    <div class="stage">
      <Picture/>
      <p class="prompt" class.silent={studio.prompt == ""} role="status">{studio.prompt}</p>
    </div>
    <Controls/>
  </main>
}
