.coats { fill: none; stroke-linecap: round; stroke-linejoin: round }
.shade { stroke: var(--shade); stroke-width: 26 }
.face { stroke: var(--face); stroke-width: 23 }

.lettered { display: flex; flex-wrap: wrap; gap: 0 .26em; justify-content: var(--justify, start) }
.lettered svg { overflow: visible; height: auto }
