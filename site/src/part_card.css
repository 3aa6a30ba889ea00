.part-card { display: grid; grid-template-columns: 15rem minmax(0, 1fr); gap: 1rem 2.5rem; align-items: center }
.stack { --gap: .6rem }
.row { flex-wrap: nowrap }

@media (max-width: 60rem) {
  .part-card { grid-template-columns: minmax(0, 1fr) }
}
