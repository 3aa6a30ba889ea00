.search { flex: 0 1 12rem }
.puppet-cards { display: grid; gap: 1rem; grid-template-columns: repeat(auto-fill, minmax(min(19rem, 100%), 1fr)) }

article { position: relative; align-content: start }
article:hover { border-color: var(--ring) }
.heading { display: flex; flex-wrap: wrap; gap: .25rem .75rem; align-items: center }
.heading + small { margin-top: -.5rem }
h2 { flex: auto; margin: 0; min-width: 0 }

/* The name's link covers the whole card. */
h2 a { color: inherit; text-decoration: none }
h2 a::after { content: ""; position: absolute; inset: 0; z-index: 1 }
