h2 small { display: inline; font: .85rem var(--font-sans); margin-inline-start: .3rem }

.neighbors { display: grid; gap: .5rem; margin: 0; padding: 0; list-style: none }
.neighbors li { display: flex; align-items: center; gap: .6rem; min-width: 0 }
.neighbors button { margin-inline-start: auto; color: var(--muted-foreground) }
.who { display: flex; flex-wrap: wrap; align-items: center; gap: .15rem .6rem; min-width: 0 }
.houseless { --seat: var(--muted-foreground) }
.neighbors :global(.face) { background: var(--seat); color: var(--card) }
.name { color: var(--seat); font-weight: 600; overflow: hidden; text-overflow: ellipsis; white-space: nowrap }
