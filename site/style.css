@import "stet/look";

@palette { color: #ffd23f; gray: cool }

:root {
  --night: #0c1124;
  --panel: #141b34;
  --line: #2a3357;
  --gold: #ffd23f;
  --blush: #ff5c7a;
  --quiet: #aab3d4;
  --radius: 4px;
  --font-heading: "Avenir Next Condensed", "Arial Narrow", "Liberation Sans Narrow", "Roboto Condensed", sans-serif;
}

body, main { background: var(--night); }

.masthead { display: flex; align-items: center; gap: 1rem; height: 3rem; padding: 0 1rem; }
.masthead h1 { margin: 0; font: italic 700 1.6rem var(--font-heading); text-transform: uppercase; white-space: nowrap; }
.masthead em { color: var(--gold); }
.masthead p { margin: 0; color: var(--quiet); font-size: 0.85rem; }

/* The picture takes what the bars above and below it leave of the window. */
.stage { position: relative; }
.stage canvas { display: block; width: 100%; height: clamp(16rem, 100dvh - 10.75rem, 62vw); }

.prompt {
  position: absolute; top: 0.6rem; left: 50%; translate: -50%;
  margin: 0; padding: 0.45rem 1.1rem; border-radius: 2rem;
  background: var(--gold); color: var(--night); font-weight: 700; text-align: center;
  box-shadow: 0 2px 12px #0005; pointer-events: none;
}
.prompt.silent { opacity: 0; }

.controls { display: flex; flex-wrap: wrap; align-items: center; gap: 0.5rem; min-height: 3.5rem; padding: 0.5rem 1rem; }
.controls .primary { min-width: 14rem; }
.controls .gap { flex: 1; }
