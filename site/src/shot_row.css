.shot-row { display: grid; flex: 1 1 16rem; gap: .5rem; min-width: 0 }
.shot { display: flex; flex-wrap: wrap; gap: .25rem 1.25rem; align-items: center }
.shot-name { display: flex; flex: 1 1 11rem; flex-wrap: wrap; gap: .25rem .9rem; align-items: center; min-width: 0; color: inherit; text-decoration: none; overflow-wrap: anywhere }
.slate + span { flex: 1 1 7rem }
.shot-name:hover strong { text-decoration: underline }
.cast { display: block; color: var(--muted-foreground) }
.frames { margin-inline-start: auto; white-space: nowrap }

.repair-break {
  display: flex;
  flex-wrap: wrap;
  gap: .35rem .5rem;
  align-items: center;
  padding: .4rem .75rem;
  border: 1px dashed var(--warning-mark);
  border-radius: var(--radius);
  background: var(--warning-soft);
  font-size: .9rem;
  overflow-wrap: anywhere;
}

.shot-row .repair-break { margin-bottom: .15rem }
.repair-break strong { display: flex; gap: .4rem; align-items: center; margin-inline-end: .4rem; color: var(--warning) }
.repair-break a { padding: .1rem .6rem; border-radius: 1rem; background: var(--card); color: inherit; text-decoration: none }
.repair-break a:hover { text-decoration: underline }

.flag { display: flex; gap: .4rem; max-width: none; padding: .4rem .75rem; border-radius: var(--radius); background: var(--destructive-soft); font-size: .9rem }
.shot-row .flag { margin: 0 }
.flag strong, .flag :global(svg) { color: var(--destructive) }
.flag :global(svg) { flex: none; margin-top: .15em }
.tight { background: var(--warning-soft) }
.tight strong, .tight :global(svg) { color: var(--warning) }

.long-shots { --gap: .5rem }
.long-shots .flag { margin: 0; break-inside: avoid }
.long-shots a { color: inherit }
