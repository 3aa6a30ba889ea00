article { --gap: .75rem; padding-bottom: .25rem; break-inside: avoid }
a.slate { text-decoration: none }
.slate + span { overflow-wrap: anywhere }
ul { margin: 0; padding: 0; list-style: none }

/* Each kind of card sets its rows' --row-columns and --row-padding. */
ul > :global(li) {
  display: grid;
  grid-template-columns: var(--row-columns);
  gap: .5rem 2rem;
  align-items: center;
  margin: 0;
  padding-block: var(--row-padding);
  border-top: 1px solid var(--border);
}

@media screen and (max-width: 60rem) {
  ul > :global(li) { grid-template-columns: minmax(0, 1fr) }
}

@media print {
  button { display: none }
}
