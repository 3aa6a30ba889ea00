@import "stet/look";

/* Verdigris on copper wire. That leaves amber for repairs, and red for what repairs can't save. */
@palette { color: #1f6b63; gray: warm }

:root {
  --font-heading: "Iowan Old Style", "Palatino Linotype", Palatino, Georgia, "Liberation Serif", serif;
  --font-size: 15px;
}

h1 { font-size: 2rem }
h2 { font-size: 1.3rem }
h3 { font-size: 1.15rem }
h1, h2, h3 { font-family: var(--font-heading) }
.alert, form.card { max-width: none }
.list > li { align-items: center }

/* A name or a note may be one long word, such as a link. */
h1, h2, h3, main :is(p, li, small) { overflow-wrap: anywhere }

/* The frame */
.brand, .wordmark { font-family: var(--font-heading); font-size: 1.2rem; font-weight: 700 }
.whoami { flex-wrap: nowrap; min-width: 0 }
.whoami a { flex: 1; min-width: 0; color: inherit; line-height: 1.25; text-decoration: none; overflow: hidden; text-overflow: ellipsis }
.whoami small { display: block; color: var(--muted-foreground); text-transform: capitalize }

/* A shot's code, on a little clapperboard */
.slate {
  display: inline-block;
  flex: none;
  min-width: 3.25rem;
  padding: .75rem .45rem .25rem;
  border-radius: 4px;
  background: repeating-linear-gradient(115deg, #f4efe6 0 6px, #2b2825 6px 12px) 0 2px / 100% 6px no-repeat #2b2825;
  box-shadow: inset 0 0 0 1px #57514b;
  color: #f4efe6;
  font: 600 .85rem/1.4 ui-monospace, "DejaVu Sans Mono", monospace;
  text-align: center;
  print-color-adjust: exact;
}

/* The running order */
.shots { display: grid; gap: 0; padding: 0; list-style: none; background: var(--card); border: 1px solid var(--border); border-radius: var(--radius) }
.shots > li { display: flex; padding: .65rem .9rem; border: 0; border-radius: var(--radius) }
.shots > li + li { border-top: 1px solid var(--border); border-start-start-radius: 0; border-start-end-radius: 0 }
.shots.on-set { border-color: var(--ring); background: var(--selected) }
.shots.on-set > li { flex-wrap: wrap; gap: .5rem 1rem; align-items: center }

/* Forms */
.field { display: grid; gap: .25rem; align-content: start }
.fields { display: grid; gap: 1rem; grid-template-columns: repeat(auto-fit, minmax(10rem, 1fr)); align-items: start }
.one-line { display: flex; flex-flow: row wrap; gap: 1rem; align-items: end }
.one-line > button { align-self: end }
.one-line > .fields { flex: 1 1 30rem }
.menu-note { display: block; max-width: 14rem; padding: .375rem .5rem; text-align: start; white-space: normal }

.dead-end { display: grid; gap: 1rem; justify-items: center; padding: 15vh 1rem; text-align: center }

/* Signing in */
.foyer { max-width: 28rem; padding-top: 12vh }
.wordmark { display: grid; gap: .5rem; justify-items: center; font-size: 1.75rem; color: var(--primary-text) }
.wordmark svg { width: 3.5rem; height: 3.5rem; stroke-width: 1.25 }
.foyer h1 { font-size: 1.4rem }
.sign-in { width: 100%; max-width: 24rem; margin-inline: auto }
.signed-out { visibility: hidden }
.sign-in-again { width: 26rem; border: 0; background: none; box-shadow: none }
.sign-in-again[open] { display: grid; gap: 1rem }
.sign-in-again > .row { order: -1 }
.sign-in-again::backdrop { background: var(--background) }
