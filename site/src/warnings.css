.repair-break {
  display: flex;
  flex-wrap: wrap;
  gap: .35rem .5rem;
  align-items: center;
  padding: .4rem .75rem;
  border: 1px dashed var(--warning-mark);
  border-radius: var(--radius);
  background: var(--warning-soft);
  font-size: .9rem;
  overflow-wrap: anywhere;
}

.repair-break strong { display: flex; gap: .4rem; align-items: center; margin-inline-end: .4rem; color: var(--warning) }
.repair-break a { padding: .1rem .6rem; border-radius: 1rem; background: var(--card); color: inherit; text-decoration: none }
.repair-break a:hover { text-decoration: underline }

.flag { display: flex; gap: .4rem; max-width: none; padding: .4rem .75rem; border-radius: var(--radius); background: var(--destructive-soft); font-size: .9rem }
.flag strong, .flag :global(svg) { color: var(--destructive) }
.flag :global(svg) { flex: none; margin-top: .15em }
.tight { background: var(--warning-soft) }
.tight strong, .tight :global(svg) { color: var(--warning) }

.long-shots { --gap: .5rem }
.long-shots .flag { margin: 0; break-inside: avoid }
.long-shots a { color: inherit }
