/* A season's number is its name, so it's set like text, and as the link that it is. */
.floods :global(tr > :first-child) { text-align: start }
.floods .row-link { color: var(--primary-text); text-decoration: underline }
