.board { display: grid; grid-template-columns: minmax(0, 1fr); align-content: start; gap: 1.25rem; padding: 1.25rem var(--edge) 3rem }
.board > header { display: flex; flex-wrap: wrap; align-items: center; gap: .75rem 2rem }
h1 { margin: 0; margin-inline-end: auto }

.figures { display: flex; gap: 2rem; margin: 0 }
.figures dt { font-size: .75rem; font-weight: 400; color: var(--muted-foreground) }
.figures dd { margin: 0; font-size: 1.15rem; font-weight: 600; font-variant-numeric: tabular-nums }

.lanes { display: grid; grid-template-columns: repeat(4, minmax(0, 1fr)); gap: .75rem }
.lane { display: grid; grid-template-columns: minmax(0, 1fr); align-content: start; gap: .625rem; padding: .625rem; border-top: 3px solid var(--phase); border-radius: var(--radius); background: color-mix(in oklab, var(--phase) 7%, var(--background)); outline: none }
.lane h2 { display: flex; justify-content: space-between; margin: .125rem .25rem; font: 600 .9rem var(--font-sans) }
.count { color: var(--muted-foreground) }
.nothing { margin: 0; padding: 1.5rem 0; text-align: center; font-size: .875rem; color: var(--muted-foreground) }

@media (max-width: 68rem) {
  .lanes { grid-template-columns: repeat(2, minmax(0, 1fr)) }
}

@media (max-width: 40rem) {
  .lanes { grid-template-columns: minmax(0, 1fr) }
  .board > header { column-gap: .5rem }
  .figures { order: 1; width: 100% }
  .nothing { display: none }
}
