.beam { fill: var(--wave); fill-opacity: 0.22; stroke: var(--wave); stroke-opacity: 0.3 }

.halo, .leg { fill: none; stroke: var(--wave); stroke-linecap: round }
.halo { stroke-width: 9; opacity: 0.22 }
.leg { stroke-width: 3 }
.bounce { fill: white; stroke: var(--wave); stroke-width: 3; animation: spark 0.5s ease-out }

@keyframes spark {
  from { stroke-width: 36; stroke-opacity: 0.2 }
}
