.break, .worn-out { --row-columns: minmax(0, 1fr) minmax(0, 1fr) 13rem; --row-padding: .75rem }
.part-name { display: block; color: inherit; text-decoration: none; overflow-wrap: anywhere }
.part-name:hover { text-decoration: underline }
.when { display: flex; gap: .5rem; justify-content: space-between; align-items: center }

@media print {
  header > button { display: none }
  .break, .worn-out { --row-columns: 1fr 1fr 7rem }
}
