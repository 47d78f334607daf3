path { stroke-linecap: round; stroke-linejoin: round; }

.leaves { fill: color-mix(in srgb, currentColor 75%, #3f6f35); stroke: #14281955; stroke-width: 0.7; }
.sunlit { fill: #fffbd030; }
.blades { fill: none; stroke: color-mix(in srgb, currentColor 88%, black); stroke-width: 2.2; }
.stalk { fill: none; stroke: #5d3a2b; stroke-width: 1.6; }
.trunk { fill: none; stroke: #5f4a38; stroke-width: 3.2; }
.pale { stroke: #8c7c64; }
