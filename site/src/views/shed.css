.shed { display: block; width: 100%; }
.pegged { fill: none; stroke: #4b3a35; stroke-width: 2; stroke-dasharray: 6 6; }
