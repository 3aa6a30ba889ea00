.shot-row { display: grid; flex: 1 1 16rem; gap: .5rem; min-width: 0 }
.shot { display: flex; flex-wrap: wrap; gap: .25rem 1.25rem; align-items: center }
.shot-name { display: flex; flex: 1 1 11rem; flex-wrap: wrap; gap: .25rem .9rem; align-items: center; min-width: 0; color: inherit; text-decoration: none; overflow-wrap: anywhere }
.slate + span { flex: 1 1 7rem }
.shot-name:hover strong { text-decoration: underline }
.cast { display: block; color: var(--muted-foreground) }
.frames { margin-inline-start: auto; white-space: nowrap }

.shot-row :global(.repair-break) { margin-bottom: .15rem }
.shot-row :global(.flag) { margin: 0 }
