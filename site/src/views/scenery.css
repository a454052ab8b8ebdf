.grain { fill: none; stroke: #ffe2b433; stroke-width: 1.5 }
.cushion { fill: #3c2412 }
.felt { fill: var(--felt); transition: fill 0.8s }
.tuft { fill: none; stroke: #ffffff14; stroke-width: 1.6; stroke-linecap: round }
.shadows { fill: #04101c; opacity: 0.32 }

.outline { stroke-width: 2; stroke-linejoin: round }

.prop-tower .outline { fill: #f1e6cf; stroke: #b9a680 }
.gallery { fill: #d6563c; stroke: #a83c28; stroke-width: 1.5 }

.prop-tank .outline { fill: #9fb0ba; stroke: #667984 }
.water { fill: #2f86b3; stroke: #56707e; stroke-width: 2 }
.ripples { fill: none; stroke: #bfe7fa; stroke-width: 2; stroke-linecap: round; opacity: 0.7 }

.prop-shed .outline { fill: #cf7350; stroke: #7e3a25 }
.slope { fill: #ad5639 }
.tiles { stroke: #7e3a2566; stroke-width: 1.5 }
.ridge { stroke: #eaa27d; stroke-width: 4; stroke-linecap: round }
.chimney { fill: #3a2a26; stroke: #e5d6ba; stroke-width: 3 }

.prop-hedge .outline { fill: #3f7a3a; stroke: #24502a }
.bush { fill: #5b9c47; stroke: #3f7a3a; stroke-width: 1 }
.berry { fill: #ffd9e0 }
