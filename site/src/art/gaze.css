.beam { fill: var(--wave); fill-opacity: 0.22; stroke: var(--wave); stroke-opacity: 0.3 }

.halo, .leg { fill: none; stroke: var(--wave); stroke-linecap: round }
.halo { stroke-width: 9; opacity: 0.22 }
.leg { stroke-width: 3 }
.bounce { fill: white; stroke: var(--wave); stroke-width: 3; animation: spark 0.5s ease-out }

/* A dark edge lifts a line off whatever it crosses. */
.bold .halo { stroke: #050c0e; stroke-width: 11; opacity: 0.85 }
.bold .leg { stroke-width: 6 }
.bold .bounce { r: 7px }

.missed { fill: none; stroke: var(--cream); stroke-width: 2.5; stroke-dasharray: 3 7; stroke-linecap: round }
.missing-glass { stroke: #7fd6ff; stroke-width: 5; stroke-dasharray: 5; opacity: 0.6 }
.stop circle { fill: var(--cream) }
.stop path { stroke: var(--ink); stroke-width: 3; stroke-linecap: round }

@keyframes spark {
  from { stroke-width: 36; stroke-opacity: 0.2 }
}
