header > .slate { flex: 0 1 auto; overflow-wrap: anywhere; margin: 0 .35rem 0 0; zoom: 1.5 }
header > hgroup { flex: 1 1 12rem }
h2 a { color: inherit; text-decoration: none }
h2 a:hover { text-decoration: underline }

/* On a phone, the animator's forms come straight after the warnings. */
.sheet { display: flex; flex-wrap: wrap-reverse; gap: 1rem; align-items: flex-end }
.sheet > .stack { flex: 2 1 24rem }
.sheet > .counting { flex: 1 1 16rem }
.counting:empty { display: none }
