.cards { display: grid; grid-template-columns: repeat(auto-fill, minmax(min(21rem, 100%), 1fr)); align-items: start; gap: 1rem }
h2, h3 { margin: 0; overflow-wrap: anywhere }
.links { display: flex; flex-wrap: wrap; gap: .2rem .9rem; margin: 0; font-size: .875rem }
