.road-name, .bridge-sign { text-anchor: middle; }

.glow { stroke: var(--beacon); stroke-linecap: round; opacity: 0.7; }
.asphalt { stroke: var(--asphalt); }
.stripe { stroke: var(--route); stroke-width: 6px; }
.arrow { fill: white; }

/* An uncovered lane is striped like a barricade, so it stands out without relying on color. */
.uncovered .stripe { stroke: var(--hazard); }
.uncovered .arrow { display: none; }
.drifts { stroke: white; stroke-width: 6px; stroke-dasharray: 7 7; }

/* A late lane keeps its route's color, under a row of amber lamps. */
.late-mark { stroke: var(--beacon); stroke-width: 5.5px; stroke-dasharray: 0 11; stroke-linecap: round; }
.late-mark .rim { stroke: var(--navy); stroke-width: 8px; }

.road-name { fill: var(--muted-foreground); font-size: 10.5px; letter-spacing: 0.02em; }

.sign-post { stroke: var(--muted-foreground); stroke-width: 2px; }
.bridge-sign rect { fill: #ffd43b; stroke: #1b2230; stroke-width: 1.5px; }
.bridge-sign text { fill: #1b2230; font-size: 10.5px; font-weight: 700; }

.junction circle { fill: white; stroke: var(--asphalt); stroke-width: 3px; }
.junction.shed { color: white; }
.junction.shed circle { fill: var(--navy); stroke: white; stroke-width: 2.5px; }

.junction text {
  fill: var(--foreground);
  stroke: var(--snow);
  stroke-width: 5px;
  stroke-linejoin: round;
  paint-order: stroke;
  font-weight: 650;
}

.lane, .junction { cursor: pointer; }
.lane:hover .stripe { stroke: var(--beacon); stroke-width: 8px; }
.junction:hover > circle { stroke: var(--beacon); }
.junction.held > circle { fill: var(--beacon); }
.junction > g { pointer-events: none; }

/* While one route is being revised, the lanes that the others clear fade back. */
:global(.revising) .lane { --route: light-dark(#d3dce8, #46556a); }
:global(.revising) .asphalt { stroke: light-dark(#8795a9, #0b111a); }

/* In a rehearsal every lane is white until a plow has been along it. */
:global(.snowing) .lane .stripe { stroke: white; }
:global(.snowing) .lane .late-mark { display: none; }
:global(.snowing) .asphalt { stroke: light-dark(#64748b, #04070c); }
