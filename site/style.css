@import "stet/look";
@import "./styles/drawing.css";
@import "./styles/outline.css";
@import "./styles/plan.css";
@import "./styles/reports.css";
@import "./styles/dialogs.css";
@import "./styles/narrow.css";

@palette { color: #1f5f8b; gray: warm }

:root {
  --font-size: 14px;
  --radius: 6px;

  /* Land is coloured as on a sanctioned layout: yellow for housing and green for open space. */
  --paper: light-dark(#faf7ef, #1b1a17);
  --ink: light-dark(#3b3428, #e6dfcf);
  --plot: light-dark(#fbeab4, #4a4024);
  --building: light-dark(#f0c862, #7d6628);
  --park: light-dark(#bcdca4, #2d4a2b);
  --tree: light-dark(#77b06b, #487a45);
  --road: light-dark(#5d636b, #3d434b);
  --road-marking: light-dark(#f4f1e8, #c9ccd1);
  --fault: light-dark(#c0362c, #ff8a7e);
  --fault-land: light-dark(#f8d0c8, #5a2a25);
  --fault-building: light-dark(#eda093, #873a32);
  --failing-road: color-mix(in srgb, var(--road) 55%, var(--fault));
  --cut-off-road: light-dark(#d9c3bd, #4a3633);
  --chosen: light-dark(#0b6fd0, #6cb8ff);
  --route: #ff8a1f;
}

/* Each class of plot has its own colour, and none is near the red of a fault or a park's green. */
[data-class="1"] { --plot: light-dark(#bfdcfa, #24405e); --building: light-dark(#86b8ee, #35649a) }
[data-class="2"] { --plot: light-dark(#ddcbf7, #43315f); --building: light-dark(#bb9ce9, #684a99) }
[data-class="3"] { --plot: light-dark(#aeeae6, #17494a); --building: light-dark(#62cbc7, #1f7475) }
[data-class="4"] { --plot: light-dark(#d3bb98, #70584a); --building: light-dark(#b7935f, #8f705c) }
[data-class="5"] { --plot: light-dark(#e6e8eb, #55585c); --building: light-dark(#b9bfc7, #74787e) }
[data-class="6"] { --plot: light-dark(#9fa8ee, #262a78); --building: light-dark(#808be0, #3f45b5) }

.app {
  display: grid;
  grid-template: auto minmax(0, 1fr) / minmax(0, 1fr);
  height: 100dvh;
}

.top-bar {
  display: flex;
  align-items: center;
  gap: 0.5rem 1rem;
  padding: 0.5rem 0.75rem;
  border-bottom: 1px solid var(--border);
}

.top-bar h1 { display: flex; align-items: center; gap: 0.5rem; margin: 0; font-size: 1.05rem }
.top-bar h1 svg { color: var(--primary-text) }

.tools { display: flex; align-items: center; gap: 0.25rem }

.app :is(.outline, .reports) h2 {
  margin: 0;
  color: var(--muted-foreground);
  font-size: 0.78rem;
  font-weight: 650;
  letter-spacing: 0.06em;
  text-transform: uppercase;
}

.fields { display: grid; grid-template-columns: repeat(auto-fit, minmax(7rem, 1fr)); gap: 0.6rem }
.field { gap: 0.2rem; margin: 0; font-size: 0.9rem }
.field input { width: 100%; min-width: 0 }
.field .unit { color: var(--muted-foreground); font-weight: 400 }

.top-bar .title { flex: 0 1 15rem; min-width: 0; background: none; font-weight: 550 }
.top-bar .title:not(:hover, :focus) { border-color: var(--border) }
.top-bar .end { margin-inline-start: auto }
