a { color: inherit; text-decoration: none }
a:hover { text-decoration: underline }

@media print {
  header > :global(*:not(hgroup)) { display: none }
}
