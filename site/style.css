@import "stet/look";

@palette { color: #ffd23f; gray: cool }

:root {
  --night: #0c1124;
  --panel: #141b34;
  --line: #2a3357;
  --gold: #ffd23f;
  --red: #d81e3f;
  --blush: #ff5c7a;
  --quiet: #aab3d4;
  --radius: 4px;
  --picture-height: clamp(16rem, 100dvh - 10.75rem, 62vw);
  --font-heading: "Avenir Next Condensed", "Arial Narrow", "Liberation Sans Narrow", "Roboto Condensed", sans-serif;
}

/* A broadcast looks the same in any room, so the look's surfaces are always the studio's navy. */
:root, main.dark {
  color-scheme: dark;
  --background: var(--night);
  --card: var(--panel);
  --muted: var(--panel);
  --secondary: var(--line);
  --accent: var(--line);
  --border: var(--line);
  --muted-foreground: var(--quiet);
}

.masthead { display: flex; align-items: center; gap: 1rem; height: 3rem; padding: 0 1rem; }
.masthead h1 {
  margin: 0;
  font: italic 700 1.6rem var(--font-heading);
  text-transform: uppercase;
  white-space: nowrap;
}
.masthead a { font-size: 0.85rem; white-space: nowrap; }
.masthead em { color: var(--gold); }
.masthead p { margin: 0; color: var(--quiet); font-size: 0.85rem; }

.masthead .census {
  margin-left: auto;
  color: white;
  font-variant-numeric: tabular-nums;
  white-space: nowrap;
}
.masthead .on-air {
  padding: 0.1rem 0.6rem;
  background: var(--red);
  color: white;
  font-weight: 800;
  letter-spacing: 0.08em;
  text-transform: uppercase;
}
.masthead .on-air.off { background: var(--line); }

/* The picture takes what the bars above and below it leave of the window. */
.stage { position: relative; }
.stage canvas {
  display: block;
  width: 100%;
  height: var(--picture-height);
  cursor: pointer;
  touch-action: none;
}

.prompt {
  position: absolute;
  top: 0.6rem;
  left: 50%;
  translate: -50%;
  margin: 0;
  padding: 0.45rem 1.1rem;
  border-radius: 2rem;
  background: var(--gold);
  color: var(--night);
  font-weight: 700;
  text-align: center;
  box-shadow: 0 2px 12px #0005;
  pointer-events: none;
}
.prompt.silent { opacity: 0; }

.controls {
  display: flex;
  flex-wrap: wrap;
  align-items: center;
  gap: 0.5rem;
  min-height: 3.5rem;
  padding: 0.5rem 1rem;
}
.controls .primary { min-width: 14rem; }
.controls .gap { flex: 1; }
/* The controls close up to stay on one line, which is all that the picture leaves them. */
@media (56rem < width < 79rem) { .controls .optional { display: none; } }
@media (56rem < width < 75rem) { .controls svg { display: none; } }
@media (56rem < width < 68rem) {
  .controls { gap: 0.25rem; }
  .controls > button { padding-inline: 0.5rem; }
  .controls label { margin-right: 0.25rem; }
  .controls .primary { min-width: 0; }
}

/* The graphics lie over the sky, and let clicks through to whatever is under them. */
.corner {
  position: absolute;
  top: 0.6rem;
  display: grid;
  gap: 0.3rem;
  font-size: 0.8rem;
  font-variant-numeric: tabular-nums;
  pointer-events: none;
}
.corner.left { left: 0.6rem; width: 13rem; }
.corner.right { right: 0.6rem; width: 15rem; }
.corner > * {
  margin: 0;
  background: var(--panel);
  box-shadow: 0 2px 10px #0005;
  animation: wipe-in 0.3s ease-out;
}
.corner h2 {
  margin: 0;
  font: italic 700 1rem/1.6rem var(--font-heading);
  letter-spacing: 0.02em;
  text-transform: uppercase;
}
.corner p { margin: 0; }
@keyframes wipe-in { from { clip-path: inset(0 100% 0 0); } to { clip-path: inset(0); } }

/* The clock and the count drop below their headings when there's no room beside them. */
.scorebug, .leaderboard header { display: flex; flex-wrap: wrap; align-items: center; justify-content: end; }
.corner h2 { flex: 1 0 6.5rem; }
.corner :is(h2, .clock, .tally) { white-space: nowrap; }
.corner :is(.clock, .tally) { text-align: right; }

.scorebug > * { padding: 0 0.5rem; }
.scorebug h2 { background: var(--gold); color: var(--night); }
.scorebug .clock { min-width: 4.2rem; font-size: 1rem; font-weight: 700; }
.scorebug .course { width: 100%; line-height: 1.5rem; }

.monitor { border: 2px solid var(--panel); }
.monitor canvas { display: block; width: 100%; height: 6rem; }
.monitor figcaption {
  display: flex;
  justify-content: space-between;
  margin: 0;
  padding: 0.15rem 0.5rem;
  color: var(--quiet);
  font-size: 0.72rem;
  white-space: nowrap;
}
.monitor b { color: white; }

.leaderboard header {
  column-gap: 0.3rem;
  padding: 0 0.5rem;
  background: var(--blush);
  color: var(--night);
  font-weight: 700;
}
.leaderboard ol { margin: 0; padding: 0; list-style: none; }
.leaderboard li {
  position: relative;
  display: grid;
  grid-template-columns: 1.1rem 1fr auto 1.9rem;
  gap: 0.4rem;
  margin: 0;
  padding: 0.2rem 0.5rem 0.35rem;
  white-space: nowrap;
}
.leaderboard .lane, .leaderboard .to-go { color: var(--quiet); }
.leaderboard .name { overflow: hidden; text-overflow: ellipsis; }
.leaderboard .intended .name { color: var(--gold); font-weight: 700; }
.leaderboard .winces { color: #ff9db0; font-weight: 700; text-align: right; }
.leaderboard .gauge {
  position: absolute;
  bottom: 0;
  left: 0;
  height: 3px;
  background: linear-gradient(90deg, var(--gold), var(--blush) 11rem);
}

/* The chains' graphics lie over the near side of the plaza, where there are no doors. */
.lower-third {
  position: absolute;
  bottom: 0;
  left: 50%;
  translate: -50%;
  display: grid;
  gap: 0.3rem;
  width: min(29rem, 100% - 34rem);
  padding-bottom: 0.4rem;
  font-size: 0.8rem;
  font-variant-numeric: tabular-nums;
  pointer-events: none;
}
.lower-third > * { background: var(--panel); box-shadow: 0 2px 10px #0005; animation: wipe-in 0.3s ease-out; }
:is(.lower-third, .blame) :is(h2, p, ol) { margin: 0; padding: 0 0.5rem; }
.lower-third h2, .blame h2 { font: italic 700 1rem/1.5rem var(--font-heading); text-transform: uppercase; white-space: nowrap; }
.chain-tally { display: flex; align-items: center; justify-self: center; }
.chain-tally h2 { padding-right: 0; color: var(--gold); }
.chain-tally p { line-height: 1.2; }
.full-time { padding-bottom: 0.4rem; font-size: clamp(0.8rem, 1.4vw, 0.9rem); pointer-events: auto; }
.full-time header { display: flex; align-items: center; margin-bottom: 0.3rem; background: var(--gold); }
.full-time header > * { color: var(--night); }
.full-time a { margin-left: auto; font-size: 0.8rem; text-decoration-color: currentColor; white-space: nowrap; }
:is(.full-time, .blame) button { display: grid; place-items: center; width: 2.2rem; height: 1.75rem; }
.full-time header :focus-visible { outline: 2px solid var(--night); outline-offset: -2px; }
.full-time :is(.figures, .verdict) { font-weight: 700; }
.full-time .verdict { color: var(--gold); }
.full-time .whistled { float: right; margin-right: 0.5rem; font-weight: 700; }

.blame {
  max-width: 29rem;
  margin: 0.3rem 1rem 0;
  padding-bottom: 0.3rem;
  background: var(--panel);
  font-size: 0.8rem;
  font-variant-numeric: tabular-nums;
  line-height: 1.35;
}
.blame header { display: flex; align-items: center; justify-content: space-between; margin-bottom: 0.2rem; background: var(--red); }
.blame li { display: flex; justify-content: space-between; gap: 0.4rem; margin: 0; }
.blame li .muted { white-space: nowrap; }
.blame b { color: var(--gold); white-space: nowrap; }

/* Given room, that panel lies over a corner of the picture, below the doors. */
@media (width > 56rem) and (height >= 40rem) {
  .blame {
    position: absolute;
    top: calc(3rem + var(--picture-height) - 0.4rem);
    right: 0.4rem;
    translate: 0 -100%;
    width: 16.4rem;
    margin: 0;
    box-shadow: 0 2px 10px #0005;
    font-size: 0.72rem;
    pointer-events: none;
  }
  .blame.aside { right: auto; left: 0.4rem; }
  .blame button { pointer-events: auto; }
}

@media (prefers-reduced-motion: reduce) { .corner > *, .lower-third > * { animation: none; } }

.caption {
  display: flex;
  align-items: center;
  gap: 1rem;
  min-height: 4.25rem;
  padding: 0 1rem;
  border-top: 3px solid var(--gold);
  background: var(--panel);
}
.caption b {
  flex: none;
  width: 10rem;
  padding: 0.3rem 0;
  color: var(--night);
  font: italic 700 1rem var(--font-heading);
  text-align: center;
  text-transform: uppercase;
  white-space: nowrap;
  clip-path: polygon(4% 0, 100% 0, 96% 100%, 0 100%);
}
.caption .speaker-marjorie { background: white; }
.caption .speaker-des { background: #7fd0f5; }
.caption p { margin: 0; font-size: clamp(1rem, 1.7vw, 1.5rem); line-height: 1.25; }

.desk {
  display: grid;
  grid-template-columns: minmax(0, 1fr);
  gap: 2.5rem;
  max-width: 84rem;
  margin: 0 auto;
  /* In the narrowest window the sides give way to a scroll bar, down to the table's 10px overhang. */
  padding: 2rem clamp(0.625rem, 50% - 9rem, 1rem) 4rem;
}
.desk h2 {
  margin: 0 0 0.9rem;
  padding-left: 0.6rem;
  border-left: 4px solid var(--gold);
  font: italic 700 1.4rem/1.1 var(--font-heading);
  text-transform: uppercase;
}

.chain { margin-top: 0.4rem; scroll-margin-top: 0.5rem; background: var(--panel); }
.chain > button {
  display: flex;
  flex-wrap: wrap;
  align-items: center;
  justify-content: start;
  gap: 0.3rem 0.6rem;
  width: 100%;
  padding: 0.7rem 0.6rem;
}
.chain > button b { font: italic 700 1.15rem var(--font-heading); text-transform: uppercase; }
.chain .state { padding: 0 0.4rem; background: var(--line); font-size: 0.75rem; font-weight: 700; }
.chain .running { background: var(--red); }
:is(.chain, .full-time) .whistled { background: white; color: var(--night); }
.chain .best { background: var(--gold); color: var(--night); }
.chain .figures { flex: 1 1 22rem; color: var(--quiet); font-variant-numeric: tabular-nums; }

/* Each hold hangs from its cause by an elbow. With room for it, each round gets a column. */
.bracket { --reach: 0.9rem; --joint: 2px solid #7280b5; container-type: inline-size; padding: 0 0.6rem 0.6rem; }
.bracket :is(ol, li, h3, p) { margin: 0; padding: 0; list-style: none; }
.round-0 { --round: var(--gold); }
.round-1 { --round: #7fd0f5; }
.round-2 { --round: #8fe3a8; }
.round-3 { --round: #ff9db0; }
.stages { display: flex; flex-wrap: wrap; gap: 0 0.8rem; font-size: 0.85rem; font-weight: 700; }
.stages li { color: var(--round); }
.bracket .branches li { position: relative; padding-top: 0.4rem; }
.bracket .branches .branches { margin-left: 0.4rem; }
.bracket .branches .branches > li { padding-left: var(--reach); }
.branches .branches > li::before, .branches .branches > li:not(:last-child)::after {
  content: "";
  position: absolute;
  top: 0;
  left: 0;
  width: var(--reach);
  height: 100%;
  border-left: var(--joint);
  pointer-events: none;
}
.branches .branches > li::before { height: 1.4rem; border-bottom: var(--joint); }
.heat {
  position: relative;
  display: grid;
  grid-template-columns: minmax(0, 1fr) auto;
  align-items: center;
  gap: 0.1rem 0.4rem;
  padding: 0.4rem 0.5rem;
  border-left: 3px solid var(--round);
  background: var(--night);
  font-size: 0.8rem;
  line-height: 1.3;
}
.heat > :not(.pack, button) { grid-column: span 2; }
.heat h3 { display: flex; flex-wrap: wrap; gap: 0 0.5rem; font: 700 0.85rem var(--font-sans); }
.heat small { color: var(--round); font-size: 0.75rem; font-weight: 400; }
.heat b { white-space: nowrap; }
@container (min-width: 42rem) {
  .stages { display: grid; grid-template-columns: repeat(4, 1fr); gap: calc(2 * var(--reach)); }
  .bracket .branches li { display: flex; align-items: start; }
  .bracket .branches .branches { margin: -0.4rem 0 0 var(--reach); }
  .heat { flex: none; width: calc((100cqw - 6 * var(--reach)) / 4); }
  /* The first elbow comes straight across from the cause. */
  .branches .branches > li:first-child::before {
    left: calc(-1 * var(--reach));
    width: calc(2 * var(--reach));
    border-left: none;
  }
  .branches .branches > li:first-child:not(:last-child)::after { top: 1.4rem; height: calc(100% - 1.4rem); }
}

#chains > p, #records > p { margin: 0 0 0.9rem; }
.records {
  display: grid;
  grid-template-columns: repeat(var(--across, 1), minmax(0, 1fr));
  gap: 0.6rem;
  margin: 0;
  padding: 0;
}
/* There are six, so these keep their rows even. */
@media (min-width: 24rem) { .records { --across: 2; } }
@media (min-width: 36rem) { .records { --across: 3; } }
@media (min-width: 70rem) { .records { --across: 6; } }
.records li {
  display: flex;
  flex-direction: column;
  align-items: start;
  gap: 0.3rem;
  margin: 0;
  padding: 0.9rem;
  background: var(--panel);
}
.records h3 { margin: 0; font: 700 0.85rem var(--font-sans); }
.records strong { color: var(--gold); font: italic 700 2rem var(--font-heading); }
.records span { flex: 1; margin-bottom: 0.3rem; color: var(--quiet); font-size: 0.85rem; }

/* As the window narrows, the results' columns close up and then wrap, until the rows become cards. */
#results td.wrap { min-width: 0; }
@media (48rem < width < 76rem) { #results :is(th, td) { padding-inline: 0.5rem; } }
@media (48rem < width < 62rem) {
  #results :is(th, td) { padding-inline: 0.3rem; font-size: 0.8rem; }
  #results td { white-space: normal; }
}
/* A card has three lines, with each label over its value. */
@media (width <= 48rem) {
  #results tbody tr {
    display: grid;
    grid-template:
      "hold  runner  runner  holder   holder"
      "round round   door    distance time"
      "pack  outcome outcome outcome  tape" / minmax(2rem, 2.4rem) minmax(2.6rem, 1fr) minmax(6.2rem, 2fr) minmax(3.2rem, 1fr) 3.5rem;
    gap: 0.2rem 0;
    padding: 0.4rem 0;
  }
  #results td {
    display: block;
    width: auto;
    min-height: 0;
    margin: 0;
    padding: 0;
    font-size: 0.8rem;
    line-height: 1.25;
  }
  #results td::before {
    all: unset;
    content: attr(data-label);
    display: block;
    color: var(--quiet);
    font-size: 0.68rem;
    font-weight: 400;
  }
  #results td:nth-child(1) { grid-area: hold; }
  #results td:nth-child(2) { grid-area: runner; }
  #results td:nth-child(3) { grid-area: round; }
  #results td:nth-child(4) { grid-area: door; }
  #results td:nth-child(5) { grid-area: holder; }
  #results td:nth-child(6) { grid-area: distance; }
  #results td:nth-child(7) { grid-area: time; }
  #results td:nth-child(8) { grid-area: pack; }
  #results td:nth-child(9) { grid-area: outcome; }
  #results td:nth-child(10) { grid-area: tape; align-self: center; }
  #results td:nth-child(10)::before { display: none; }
  #results td button { width: 100%; padding-inline: 0; }
}

.handbook {
  display: grid;
  grid-template-columns: repeat(auto-fit, minmax(17rem, 1fr));
  gap: 2.5rem;
}
.handbook li, .handbook p { margin-top: 0.5rem; }
.rounds { display: grid; grid-template-columns: 1fr auto; gap: 0.4rem; }
.rounds dd { margin: 0; text-align: right; }

/* In a low window the graphics shrink, so that they stay clear of the doors. */
@media (min-width: 56rem) and (max-height: 46rem) { .corner { zoom: 0.85; } }

/* A narrow screen has no sky to spare, so the graphics go below the controls. */
@media (max-width: 56rem) {
  main { display: grid; grid-template-columns: minmax(0, 5fr) minmax(0, 6fr); align-items: start; }
  main > *, .stage > canvas { grid-column: span 2; }
  .stage { display: contents; }
  .stage > canvas, .lower-third { grid-area: 2 / 1 / auto / span 2; }
  .lower-third {
    position: static;
    translate: none;
    place-self: end center;
    gap: 0.15rem;
    width: min(29rem, 100% - 0.5rem);
    padding-bottom: 0.15rem;
  }
  .lower-third > * { font-size: clamp(0.68rem, 3vw, 0.8rem); line-height: 1.35; }
  .lower-third h2 { font-size: 0.8rem; line-height: 1.2rem; }
  .masthead { gap: 0.5rem; padding: 0 0.5rem; }
  .masthead h1 { font-size: 1.1rem; }
  .masthead p { font-size: 0.65rem; }
  .masthead .census { white-space: normal; text-align: right; }
  .masthead .tagline, .masthead a { display: none; }
  .prompt {
    top: 3.3rem;
    width: max-content;
    max-width: 94%;
    padding: 0.3rem 0.8rem;
    font-size: 0.8rem;
  }
  .caption {
    flex-direction: column;
    align-items: start;
    gap: 0.3rem;
    min-height: 6.4rem;
    padding: 0.5rem;
  }
  .caption b { width: 8rem; padding: 0.1rem 0; font-size: 0.8rem; }
  .controls { padding: 0.5rem; }
  .controls > button { flex: auto; }
  .controls .primary { min-width: 0; }
  .controls .gap { flex-basis: 100%; }
  .corner.left, .corner.right {
    position: static;
    order: 1;
    width: auto;
    margin: 0 0.25rem;
    grid-template-columns: minmax(0, 1fr);
    font-size: 0.7rem;
  }
  .corner h2, .scorebug .clock { font-size: 0.8rem; }
  /* Each has room for its longest reading, so that it doesn't hop between lines during a race. */
  .scorebug .clock { min-width: calc(5.2ch + 1rem); }
  .leaderboard .tally { min-width: 11ch; }
  .monitor figcaption { flex-wrap: wrap; }
  .blame { order: 1; max-width: none; margin-inline: 0.25rem; }
  .desk { order: 2; width: 100%; }
}
