article { --gap: .75rem; padding-bottom: .25rem; break-inside: avoid }
a.slate { text-decoration: none }
.slate + span { overflow-wrap: anywhere }
ul { margin: 0; padding: 0; list-style: none }

li {
  display: grid;
  grid-template-columns: minmax(0, 1fr) minmax(0, 1fr) 13rem;
  gap: .5rem 2rem;
  align-items: center;
  margin: 0;
  padding-block: .75rem;
  border-top: 1px solid var(--border);
}

.part-name { display: block; color: inherit; text-decoration: none; overflow-wrap: anywhere }
.part-name:hover { text-decoration: underline }
.when { display: flex; gap: .5rem; justify-content: space-between; align-items: center }

@media screen and (max-width: 60rem) {
  li { grid-template-columns: minmax(0, 1fr) }
}

@media print {
  button { display: none }
  li { grid-template-columns: 1fr 1fr 7rem }
}
