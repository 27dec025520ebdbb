/* It stays in view however far the page is scrolled, in the room at the page's foot. */
div { position: fixed; bottom: .5rem; left: 50%; translate: -50%; z-index: 2 }
a { padding-inline: 1.5rem; box-shadow: 0 2px 10px #0005 }
