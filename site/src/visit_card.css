article { --gap: .75rem; padding-bottom: .25rem; break-inside: avoid }
a.slate { text-decoration: none }
.slate + span { overflow-wrap: anywhere }
p { margin: 0 }
ul { margin: 0; padding: 0; list-style: none }

li {
  display: grid;
  grid-template-columns: minmax(0, 1fr) minmax(0, 1fr);
  gap: .5rem 2rem;
  align-items: center;
  margin: 0;
  padding-block: .6rem;
  border-top: 1px solid var(--border);
}

@media screen and (max-width: 60rem) {
  li { grid-template-columns: minmax(0, 1fr) }
}

@media print {
  button { display: none }
}
