.wall { fill: #3d2a1e }
.floor { stroke: var(--brass); stroke-width: 2 }
.windows { stroke: #56707a; stroke-width: 5 }
.door { stroke: var(--brass); stroke-width: 7 }

.dusk { fill: #081419; opacity: 0; transition: opacity 0.6s }
.dusk.dark { opacity: 0.9 }

.gleam { fill: #55c3f5; opacity: 0.25 }
.backing { fill: #6b4526 }
.glass { fill: #35b6f2 }
.glint { stroke: white; stroke-width: 2 }

.wood { fill: #87582f }
.velvet { fill: #4a1f2e }
.stock { fill: #170d12; stroke-width: 1.5; stroke-linejoin: round }
