.strap-handle { fill: none; stroke: transparent; stroke-width: 26; stroke-linecap: round; cursor: pointer }
.strap-handle:hover { stroke: #fff2 }

.loose-strap { stroke: white; stroke-width: 4; stroke-dasharray: 9 8; stroke-linecap: round; pointer-events: none }

.tie-point { cursor: crosshair; outline: none }
.dot { fill: white; stroke: var(--ink); stroke-width: 2.5 }
.tie-point:is(:hover, .aimed) .halo { fill: #fff4 }
.tie-point:is(:focus-visible, [aria-pressed=true]) .halo { fill: #fff4; stroke: white }

.leader { stroke: white; stroke-width: 2; stroke-dasharray: 0 5; stroke-linecap: round; pointer-events: none }
.end-handle { outline: none }
.end-handle:hover .halo { fill: #fff4 }
.end-handle:is(:focus-visible, [aria-pressed=true]) .halo { fill: #fff4; stroke: white }
