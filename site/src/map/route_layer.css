.trace, .truck, .gap, .flag { pointer-events: none; text-anchor: middle; }

.plowed { stroke: var(--route); stroke-width: 7px; }
.driven { stroke: var(--route); stroke-width: 3px; stroke-dasharray: 1 6; stroke-linecap: round; }

.step-number circle { fill: white; stroke: var(--route); stroke-width: 2px; }
.step-number text { fill: var(--navy); font-size: 10px; font-weight: 700; }

.truck { color: var(--navy); }
.truck > circle { fill: var(--route, var(--beacon)); stroke: var(--navy); stroke-width: 2px; }

.gap { fill: none; stroke: var(--destructive); stroke-width: 2px; stroke-dasharray: 5 4; }
.flag { fill: #c5162a; }
.flag circle { stroke: white; stroke-width: 1.5px; }
.flag text { fill: white; font-size: 11px; font-weight: 700; }
