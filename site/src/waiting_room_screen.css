/* Everything is sized by the window's width, to be read from across a room. */
.room { display: grid; grid-template: auto 1fr / repeat(3, minmax(0, 1fr)); gap: 1em; min-height: 100dvh; padding: 1.5em; font-size: max(1rem, 1.6vw) }
header { grid-column: 1 / -1 }
h1 { margin: 0 0 .2em; font-size: 2.2em }
h2 { margin: 0 0 .6em; font-size: 1.3em }
p { margin: 0; color: var(--muted-foreground) }
section { padding: .9em; border-top: .25em solid var(--phase); border-radius: .4em; background: color-mix(in oklab, var(--phase) 10%, var(--background)) }

/* These sizes come from wall_layout.stet, which works out how many tickets fit. */
ul { display: flex; flex-wrap: wrap; gap: var(--list-gap); margin: 0; padding: 0; list-style: none }
li { min-width: var(--least-width); margin: 0; padding: var(--padding-above) var(--padding-beside); border-radius: .15em; background: var(--card); box-shadow: 0 1px 3px #0002; font-size: var(--ticket-type); font-weight: 700; line-height: var(--line-height); text-align: center; font-variant-numeric: tabular-nums }
.more { display: none; color: inherit; font-weight: 700 }

/* Nobody can scroll a screen on the wall, so each list shrinks to fit. A phone is smaller than this, whichever way it's held. */
@media (min-width: 900px) and (min-height: 500px) {
  .room { grid-template-rows: auto minmax(0, 1fr); height: 100dvh }
  section { display: flex; flex-direction: column }
  .space { flex: 1; container-type: size }
  ul { font-size: min(1em, 99cqw / var(--list-width), 99cqh / var(--list-height)) }
  .left-out { display: none }
  .more { display: block }
}

@media (max-width: 40rem) {
  .room { grid-template: none / minmax(0, 1fr); align-content: start }
}
