/* Seven seasons have to fit beside the game, and on a phone. */
.score-table :global(table :is(th, td)) { min-width: 0; padding-inline: .15rem; font-size: .85rem }
.score-table :global(table th) { font-size: .75rem }
.score-table :global(table td:first-child) { overflow-wrap: anywhere }

.crown { margin-inline-start: .3rem; color: var(--gold); vertical-align: -.1em }
