.tracks { stroke: var(--route); stroke-width: 6.5px; pointer-events: none; }
.plow { pointer-events: none; }
.gauge rect { fill: var(--navy); stroke: white; }
.gauge.dry rect { fill: #c5162a; }
.gauge text { fill: white; font-size: 10.5px; font-weight: 700; text-anchor: middle; }

input { flex: 1; width: 4rem; }
.clock { min-width: 8rem; font-variant-numeric: tabular-nums; text-align: center; }

.snowfall {
  position: absolute;
  inset: 0;
  background:
    radial-gradient(circle at 20% 30%, #fff 2.5px, transparent 3.5px) 0 0 / 170px 190px,
    radial-gradient(circle at 70% 60%, #fffd 1.8px, transparent 2.8px) 0 0 / 113px 127px,
    radial-gradient(circle at 40% 80%, #fffa 1px, transparent 2px) 0 0 / 67px 73px;
  animation: fall 3s linear infinite;
  pointer-events: none;
}

.snowfall.paused { animation-play-state: paused; }

@keyframes fall {
  to { background-position: -170px 380px, -113px 254px, 0 146px; }
}

@media (prefers-reduced-motion: reduce) {
  .snowfall { animation: none; }
}
