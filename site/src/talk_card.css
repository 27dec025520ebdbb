.talk { display: grid; grid-template-columns: minmax(0, 1fr); gap: .6rem }
.talk > * { margin: 0 }

.remarks { max-height: 13rem; overflow-y: auto; font-size: .875rem }
ul { display: grid; gap: .3rem; margin: 0; padding: 0; list-style: none }
li { justify-self: start; margin: 0; padding: .3rem .6rem; border-radius: .7rem; background: var(--secondary); overflow-wrap: anywhere }

/* A tall stack of accents would otherwise be drawn over other remarks. */
li { overflow: clip }

li.mine { justify-self: end; background: var(--selected) }

form { display: grid; grid-template-columns: minmax(0, 1fr) auto; align-items: start; gap: .5rem }
input { width: 100% }
