header { grid-column: 1 / -1; display: flex; flex-wrap: nowrap; align-items: center; justify-content: space-between; gap: .5rem; margin: 0 }
header > div { display: flex; flex-wrap: wrap; align-items: baseline; gap: 0 1rem }
h1, p { margin: 0 }

nav { display: flex; flex: none; gap: .2rem }
a { display: flex; align-items: center; gap: .35rem; padding: .35rem .65rem; border-radius: 1rem; color: var(--muted-foreground); text-decoration: none }
a:hover { color: var(--foreground) }
a[aria-current] { background: var(--selected); color: var(--primary-text) }
