.villages { display: grid; grid-template-columns: repeat(auto-fill, minmax(17rem, 1fr)); gap: 1rem }
.village { display: flex; flex-direction: column; gap: .4rem; color: inherit; text-decoration: none; overflow-wrap: anywhere }
.village > * { margin: 0 }
.village:hover { border-color: var(--ring) }
.village .badge { align-self: start; height: auto; margin-top: auto; white-space: normal }
