.plot-picture { flex: none; width: var(--picture-width, 5rem); height: auto; border-radius: 12% / 14.4% }
.sky-full { fill: #fdf0c6 }
.sky-partial { fill: #d9ebf1 }
.sky-shade { fill: #c2cfd6 }
.sun { fill: #f4b429 }
.cloud { fill: #fff }
.grass { fill: #b3cf8a }
.soil { fill: #6b4a32 }
.plank { fill: #cf9a5f; stroke: #96683a }
.plant { fill: #559a48; stroke: #356f33; stroke-width: 1.5; stroke-linejoin: round }
