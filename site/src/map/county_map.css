.map {
  position: relative;
  height: 100%;
  overflow: hidden;
  background:
    radial-gradient(circle, var(--map-dot) 1px, transparent 1.5px) 0 0 / 26px 26px,
    radial-gradient(ellipse at 50% 40%, var(--snow), var(--snow-shade));
}

#map {
  display: block;
  width: 100%;
  height: 100%;
  cursor: grab;
  touch-action: none;
  user-select: none;
  outline-offset: -3px;
}

#map.drawing { cursor: crosshair; }

.map.snowing {
  --snow: light-dark(#cfdcec, #1c2838);
  --snow-shade: light-dark(#a5b9d2, #0c131d);
  --map-dot: transparent;
}
