.wear-chart { overflow-x: auto; --height: 6rem; print-color-adjust: exact }
ol { position: relative; display: flex; gap: 1.5rem; width: max-content; min-width: 100%; margin: 0; padding: 0; list-style: none }
ol li { display: grid; flex: 1; align-content: start; min-width: 2.2rem; max-width: 7rem; margin: 0; font-size: .75rem; text-align: center }

/* The allowance is at 100 of the chart's 125 percent. */
ol::after { content: ""; position: absolute; inset: calc(var(--height) * .2) 0 auto; border-top: 1px dashed var(--input) }

.bar { position: relative; height: var(--height); margin-bottom: .25rem; border-bottom: 1px solid var(--input) }
.bar div { position: absolute; inset: auto .15rem 0 }
.whole { background: var(--chart-1); border-radius: 3px 3px 0 0 }
.carried { background: color-mix(in oklab, var(--chart-1) 30%, var(--card)) }
.over .whole { background: var(--destructive) }
.over .carried { background: color-mix(in oklab, var(--destructive) 40%, var(--card)) }
.code { color: inherit; font-weight: 600; text-decoration: none }
ol .more { flex: none; align-content: center }
.total { color: var(--muted-foreground); white-space: nowrap }

/* A repair sits in the gap between two shots, so each shot lines up from part to part. */
ol .repair {
  position: relative;
  place-content: center;
  flex: none;
  min-width: 1.5rem;
  margin-inline: -1.5rem;
  height: var(--height);
  border-radius: 4px;
  background: var(--warning-soft);
  color: var(--warning);
  font-size: 1rem;
}

.key { display: flex; flex-wrap: wrap; gap: .25rem 1.25rem; justify-content: end; padding: 0; color: var(--muted-foreground); font-size: .85rem }
.key li { display: flex; gap: .4rem; align-items: center; margin: 0 }
.key i { width: .8rem; height: .8rem; border-radius: 2px }
.key .limit { width: 1.2rem; height: 0; border-top: 1px dashed var(--input) }
.key :global(svg) { color: var(--warning) }
