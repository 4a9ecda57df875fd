@import "stet/look";

@palette { color: #1d5fa8; gray: cool }

:root {
  --font-size: 14px;
  --navy: #14263f;
  --beacon: #ffb020;
  --hazard: #f0440e;
  --asphalt: light-dark(#27303f, #04070c);
  --snow: light-dark(#f8fbff, #1c2838);
  --snow-shade: light-dark(#dfeaf6, #111a27);
  --map-dot: light-dark(#c6d6e8, #2a394d);
}

/* Anything that belongs to a route takes its color from here. */
[data-color="blue"] { --route: #3d8bfd; }
[data-color="green"] { --route: #51b948; }
[data-color="purple"] { --route: #a873f5; }
[data-color="teal"] { --route: #14b8c4; }
[data-color="brown"] { --route: #b98552; }
[data-color="pink"] { --route: #f06fb5; }
[data-color="olive"] { --route: #b0ac1c; }
[data-color="navy"] { --route: #5560d6; }

.app {
  display: flex;
  flex-direction: column;
  height: 100dvh;
}

.app > main {
  flex: 1;
  min-height: 0;
}
