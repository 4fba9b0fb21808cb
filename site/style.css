@import "stet/look";
@import "./styles/drawing.css";
@import "./styles/outline.css";
@import "./styles/plan.css";

@palette { color: #1f5f8b; gray: warm }

:root {
  --font-size: 14px;
  --radius: 6px;

  /* Land is coloured as on a sanctioned layout: yellow for housing and green for open space. */
  --paper: light-dark(#faf7ef, #1b1a17);
  --ink: light-dark(#3b3428, #e6dfcf);
  --plot: light-dark(#fbeab4, #4a4024);
  --building: light-dark(#f0c862, #7d6628);
  --park: light-dark(#bcdca4, #2d4a2b);
  --tree: light-dark(#77b06b, #487a45);
  --road: light-dark(#5d636b, #3d434b);
  --road-marking: light-dark(#f4f1e8, #c9ccd1);
  --fault: light-dark(#c0362c, #ff8a7e);
  --fault-land: light-dark(#f8d0c8, #5a2a25);
  --fault-building: light-dark(#eda093, #873a32);
  --cut-off-road: light-dark(#d9c3bd, #4a3633);
  --chosen: light-dark(#0b6fd0, #6cb8ff);
  --route: #ff8a1f;
}

.app {
  display: grid;
  height: 100dvh;
}
