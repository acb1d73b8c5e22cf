.grip path { fill: none; stroke: white; stroke-width: 1.4; stroke-linecap: round }
