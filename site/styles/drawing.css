/* The plan itself. Its lines keep their thickness however large the site is. */
.drawing {
  display: block;
  user-select: none;
}

.drawing :is(rect, line, polyline, polygon, circle) { vector-effect: non-scaling-stroke }
.drawing polyline { fill: none; stroke-linejoin: round }
.drawing :is(text, polyline, .boundary) { pointer-events: none }

.drawing text {
  fill: var(--ink);
  font-weight: 600;
  text-anchor: middle;
  dominant-baseline: central;
  paint-order: stroke;
  stroke-linejoin: round;
}

.drawing .land { stroke: var(--ink); stroke-width: 0.7px }
.drawing .plot { fill: var(--plot) }
.drawing .building { fill: var(--building) }
.drawing .class-mark { fill: var(--building); stroke: var(--ink); stroke-width: 0.5px }
.drawing .park { fill: var(--park) }
.drawing .tree { fill: var(--tree) }
.drawing .road { fill: var(--cut-off-road); stroke: var(--fault); stroke-dasharray: 4 3 }
.drawing .connected .road { fill: var(--road); stroke: var(--road); stroke-dasharray: none }
.drawing .boundary { fill: none; stroke: var(--ink); stroke-width: 2px }
.drawing .centre-line { stroke: var(--road-marking); stroke-width: 1px; stroke-dasharray: 6 5 }

.drawing .fails :is(.plot, .park) { fill: var(--fault-land); stroke: var(--fault) }
.drawing .fails .building { fill: var(--fault-building) }
.drawing .fails.connected .road { fill: var(--failing-road) }
.drawing .fails text { fill: var(--fault) }
.drawing .unassigned { fill: var(--paper); stroke: var(--fault) }
.drawing .cross { stroke: var(--fault); stroke-width: 0.7px; opacity: 0.5 }
.drawing .cross ~ text { stroke: var(--paper) }
.drawing .on-road { fill: var(--road-marking); stroke: var(--road); font-weight: 500 }
.drawing .on-road.fails { fill: white; stroke: var(--failing-road) }
.drawing .on-cut-off-road { fill: var(--fault) }

.drawing .dimensions { opacity: 0.75 }
.drawing .dimensions line { stroke: var(--ink); stroke-width: 0.7px }
.drawing .dimensions polygon { fill: var(--ink) }
.drawing .dimensions text { stroke: var(--paper) }

.drawing .gate line { stroke: var(--chosen); stroke-width: 5px }
.drawing .gate polygon { fill: var(--chosen) }

.paper .piece { cursor: pointer }
.paper .piece:hover { filter: brightness(1.06) }
.drawing :is(.selected, .picked) { stroke: var(--chosen); pointer-events: none }
.drawing .selected { fill: var(--chosen); fill-opacity: 0.1; stroke-width: 2px }
.drawing .picked { fill: none; stroke-width: 3.5px }
.drawing .frontage { stroke: var(--route); stroke-width: 5px }

.drawing .route {
  stroke: var(--route);
  stroke-width: 3.5px;
  stroke-linecap: round;
  stroke-dasharray: 7 7;
}

@media (prefers-reduced-motion: no-preference) {
  .drawing .route { animation: drive 0.7s linear infinite }
}

@keyframes drive {
  to { stroke-dashoffset: -14 }
}

.drawing .opening { cursor: pointer; opacity: 0.35 }
.drawing .opening:hover { opacity: 1 }
.drawing .opening polygon { fill: transparent; stroke: var(--chosen); stroke-width: 1.2px }

.drawing .grip { cursor: ew-resize; touch-action: none }
.drawing .grip:is(.north, .south) { cursor: ns-resize }
.drawing .grip circle { fill: transparent }
.drawing .grip rect { fill: var(--paper); stroke: var(--chosen); stroke-width: 2px }
.drawing .grip:hover rect { fill: var(--chosen) }
