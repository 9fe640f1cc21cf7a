/* The floor is pale while the glasses are on, so the lines are darker than the reveal's. */
.step { stroke-linejoin: round; --edge: color-mix(in srgb, var(--wave) 65%, black) }
.fan { fill: var(--wave); fill-opacity: 0.45; stroke: var(--edge); stroke-width: 2 }
.back-line { fill: none; stroke: var(--edge); stroke-width: 2.5; stroke-dasharray: 9 7 }
.earlier { opacity: 0.45 }
