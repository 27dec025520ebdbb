/* Eight columns have to fit on a phone, even with long names and counts. */
.rain-card :global(table :is(th, td)) { min-width: 0; padding-inline: .1rem }
.rain-card :global(table td:first-child) { width: 25%; overflow-wrap: anywhere }

/* The last row is set apart, since a player may be called "Everyone" too. */
.rain-card :global(tbody tr:last-child td) { border-top: 2px solid var(--border); font-weight: 700 }
