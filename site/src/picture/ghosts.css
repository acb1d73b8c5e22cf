.outline { fill: #fff1; stroke: #fffa; stroke-width: 1.5; stroke-dasharray: 5 4 }
.outline text { fill: #fffc; stroke: none; font-size: 13px; font-style: italic }
