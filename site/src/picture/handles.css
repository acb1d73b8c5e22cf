.strap-handle { fill: none; stroke: transparent; stroke-width: 26; stroke-linecap: round; cursor: pointer }
.strap-handle:hover { stroke: #fff2 }

.loose-strap { stroke: white; stroke-width: 4; stroke-dasharray: 9 8; stroke-linecap: round; pointer-events: none }
.outline { fill: #fff1; stroke: #fffa; stroke-width: 1.5; stroke-dasharray: 5 4 }
.outline text { fill: #fffc; stroke: none; font-size: 13px; font-style: italic }

.tie-point { cursor: crosshair; outline: none }
.halo { fill: transparent; stroke-width: 2.5 }
.dot { fill: white; stroke: var(--ink); stroke-width: 2.5 }
.tie-point:is(:hover, .aimed) .halo { fill: #fff4 }
.tie-point:is(:focus-visible, [aria-pressed=true]) .halo { fill: #fff4; stroke: white }

.leader { stroke: white; stroke-width: 2; stroke-dasharray: 0 5; stroke-linecap: round; pointer-events: none }
.end-handle { outline: none }
.end-handle:hover .halo { fill: #fff4 }
.end-handle:is(:focus-visible, [aria-pressed=true]) .halo { fill: #fff4; stroke: white }

.mover, .end-handle { cursor: grab }
:is(.mover, .end-handle):active { cursor: grabbing }
.wall-handle { outline: none }
.wall-handle:is(:hover, :focus-visible) .halo { fill: #fff2; stroke: white }
.grip path { fill: none; stroke: white; stroke-width: 1.4; stroke-linecap: round }
