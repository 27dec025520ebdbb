.villages { display: grid; grid-template-columns: repeat(auto-fill, minmax(17rem, 1fr)); gap: 1rem }
.village { display: flex; flex-direction: column; gap: .4rem; padding: .75rem; color: inherit; text-decoration: none; overflow-wrap: anywhere }
.village > * { margin: 0 }
.village:hover { border-color: var(--ring) }
.village .badge { align-self: start; height: auto; margin-top: auto; white-space: normal }
.village > h2 { margin-top: .4rem }

form { align-content: center; justify-content: stretch; border-style: dashed; background: none }
