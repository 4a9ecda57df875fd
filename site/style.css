@import "stet/look";

@palette { color: #1d5fa8; gray: cool }

:root {
  --font-size: 14px;
  --navy: #14263f;
  --beacon: #ffb020;
  --hazard: #f0440e;
  --asphalt: light-dark(#27303f, #04070c);
  --snow: light-dark(#f8fbff, #1c2838);
  --snow-shade: light-dark(#dfeaf6, #111a27);
  --map-dot: light-dark(#c6d6e8, #2a394d);
}

/* Anything that belongs to a route takes its color from here. */
[data-color="blue"] { --route: #3d8bfd; }
[data-color="green"] { --route: #51b948; }
[data-color="purple"] { --route: #a873f5; }
[data-color="teal"] { --route: #14b8c4; }
[data-color="brown"] { --route: #b98552; }
[data-color="pink"] { --route: #f06fb5; }
[data-color="olive"] { --route: #b0ac1c; }
[data-color="navy"] { --route: #5560d6; }

.app {
  display: flex;
  flex-direction: column;
  height: 100dvh;
}

.app > main {
  flex: 1;
  min-height: 0;
}

.app > main.stacked {
  display: grid;
  grid-template: 48% minmax(0, 1fr) / minmax(0, 1fr);
}

/* The bar's lower edge is striped like a plow blade. */
.top-bar {
  display: flex;
  align-items: center;
  gap: 0.25rem;
  padding: 0.5rem 1rem calc(0.5rem + 5px);
  color: white;
  background:
    repeating-linear-gradient(-45deg, var(--beacon) 0 10px, var(--navy) 10px 20px) bottom / 100% 5px no-repeat,
    var(--navy);
}

.top-bar h1 {
  display: flex;
  align-items: center;
  gap: 0.5rem;
  min-height: 2.25rem;
  margin: 0 auto 0 0;
  font-size: 1.1rem;
  white-space: nowrap;
}

.top-bar h1 svg { color: var(--beacon); }

.side-panel {
  display: flex;
  flex-direction: column;
  height: 100%;
}

.panel-frame { flex: 1; min-height: 0; margin: 0; padding: 0; outline-offset: -2px; }

.panel-body {
  position: relative;
  display: grid;
  height: 100%;
  grid-template-columns: minmax(0, 1fr);
  grid-auto-rows: max-content;
  gap: 1.25rem;
  margin: 0;
  padding: 1.1rem;
  overflow-y: auto;
}

.route-body { display: contents; }

/* Where there's room, a route scrolls above the buttons that add a step, so they stay in reach. */
@media (min-width: 860px) and (min-height: 600px) {
  .panel-body:has(> .route-body) { grid-template-rows: minmax(8rem, 1fr) max-content; gap: 0; }

  .route-body {
    position: relative;
    display: grid;
    grid-template-columns: minmax(0, 1fr);
    grid-auto-rows: max-content;
    gap: 1.25rem;
    margin: -1.1rem -1.1rem 0;
    padding: 1.1rem;
    overflow-y: auto;
    scroll-padding-block: 2rem;
  }
}

.panel-body section { --gap: 0.55rem; }
.panel-body :is(h2, h3, p) { margin: 0; }
.panel-body section :is(h2, h3) { font-size: 1rem; }

.figures {
  display: flex;
  flex-wrap: wrap;
  gap: 0.5rem;
  margin: 0;
}

.figures > div { flex: 1; display: grid; align-content: space-between; padding: 0.6rem; border-radius: var(--radius); background: var(--muted); }
.figures dt { color: var(--muted-foreground); font-size: 0.75rem; font-weight: 400; }
.figures dd { margin: 0; font-size: clamp(1rem, 4vw, 1.3rem); font-weight: 700; white-space: nowrap; }

/* A route's four figures are sized by the panel, with room to spare for a scroll bar and a wide font. */
.route-body .figures { container-type: inline-size; gap: 0.4rem; }
.route-body .figures > div { padding-inline: 0.5rem; }
.route-body .figures dd { font-size: clamp(0.9rem, 3.9cqi, 1.3rem); }

.detail { display: block; color: var(--muted-foreground); font-weight: 400; }
.problem { color: var(--destructive); }
.all-clear { display: flex; align-items: center; gap: 0.5rem; color: var(--success); }

.targets p { flex: 1 1 12rem; }

.note {
  display: flex;
  align-items: center;
  justify-content: space-between;
  gap: 0.5rem;
  padding: 0.35rem 0.6rem;
  border-radius: var(--radius);
  background: color-mix(in srgb, var(--destructive) 9%, transparent);
}

.note button { flex: none; }

.route-card {
  position: relative;
  width: 100%;
  display: grid;
  gap: 0.15rem;
  justify-content: stretch;
  padding: 0.6rem 2rem 0.6rem 1.1rem;
  border: 1px solid var(--border);
  border-radius: var(--radius);
  background: linear-gradient(var(--route) 0 0) left / 6px 100% no-repeat;
  text-align: start;
}

.route-card:hover { border-color: var(--route); }
.route-card > svg { position: absolute; top: 0.8rem; right: 0.7rem; color: var(--muted-foreground); }

.top-bar > button { color: white; }
.top-bar > button:hover { background: #ffffff22; }
.app > .alert { margin: 0; border-radius: 0; }

.side-panel > [role="tablist"] { flex: none; padding-inline: 1.1rem; }

.panel-heading { display: flex; align-items: center; gap: 0.4rem; }
.panel-heading > div { flex: 1; min-width: 0; overflow-wrap: anywhere; }

.dotted::before {
  content: "";
  display: inline-block;
  width: 0.6rem;
  height: 0.6rem;
  margin-inline-end: 0.4rem;
  border-radius: 50%;
  background: var(--route);
}

/* Two fields' boxes line up, though one's label wraps or only one has a hint. */
.pair { display: grid; grid-template-columns: repeat(2, minmax(0, 1fr)); gap: 0.3rem 0.75rem; }
.pair > * { grid-row: span 3; display: grid; grid-template-rows: subgrid; }
.pair > .number-field > label { grid-row: span 2; grid-template-rows: subgrid; }
.number-field { display: grid; gap: 0.3rem; }
.number-field small { margin-bottom: 0.3rem; }
.number-field:has(:user-invalid) small { color: var(--destructive); }

dialog.roomy { width: 36rem; }

.truck-card { padding: 0.8rem; border: 1px solid var(--border); border-radius: var(--radius); }
.truck-card .panel-heading > svg { width: 1.7rem; height: 1.7rem; margin-inline-end: 0.3rem; color: var(--route); }

.swatches input {
  appearance: none;
  width: 1.8rem;
  height: 1.8rem;
  border: 0;
  border-radius: 50%;
  background: var(--route);
}

.swatches :checked { box-shadow: 0 0 0 2px var(--background), 0 0 0 4px var(--foreground); }

td .link { font-weight: 600; text-align: start; white-space: normal; text-decoration: none; }
td .link:hover { text-decoration: underline; }

.map-bar {
  position: absolute;
  inset: 0.7rem 0.7rem auto;
  z-index: 1;
  display: flex;
  flex-wrap: wrap;
  align-items: center;
  justify-content: space-between;
  gap: 0.3rem;
  padding: 0.4rem;
  border-radius: calc(var(--radius) + 4px);
  background: var(--card);
  box-shadow: 0 2px 10px #14263f26;
}

.map-bar p { flex: 1 1 9rem; margin: 0 0.5rem; color: var(--muted-foreground); line-height: 1.25; }
td.wrap { min-width: 6rem; overflow-wrap: anywhere; }

.legend-popup { --popover-width: 16rem; }
.book-menu { --popover-width: 17rem; gap: 0; padding: 0.3rem; }
.book-menu button { justify-content: start; width: 100%; margin: 0; }

.welcome {
  padding: 0.6rem 0.8rem;
  border-radius: var(--radius);
  background: color-mix(in srgb, var(--beacon) 18%, transparent);
}
