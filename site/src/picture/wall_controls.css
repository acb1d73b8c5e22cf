.wall-handle { outline: none }
.wall-handle:is(:hover, :focus-visible) .halo { fill: #fff2; stroke: white }
