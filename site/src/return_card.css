.ticket { position: relative; display: grid; grid-template-columns: minmax(0, 1fr); gap: .5rem; padding: .75rem; border: 1px solid var(--border); border-radius: var(--radius); background: var(--card); box-shadow: 0 1px 2px #0000000d; font-size: .875rem; overflow-wrap: anywhere }
.ticket.urgent { border-color: var(--destructive) }
.ticket p { margin: 0 }
.ticket b { font-weight: 600 }

/* The menu goes in the corner. */
.ticket :global(button.icon) { position: absolute; top: .6rem; inset-inline-end: .4rem }

header { margin: 0; display: flex; align-items: baseline; justify-content: space-between; padding-bottom: .4rem; padding-inline-end: 2rem; border-bottom: 1px dashed var(--border) }
h3 { margin: 0; font: 700 1.4rem/1.1 var(--font-sans); font-variant-numeric: tabular-nums }
h3 a { color: inherit; text-decoration: none }
h3 a:hover { text-decoration: underline }
h3 small, .age { font-size: .78rem; font-weight: 400; color: var(--muted-foreground) }

.next { padding: .4rem .5rem; border-radius: var(--radius); background: color-mix(in oklab, var(--primary) 10%, transparent); line-height: 1.25 }
.next small { display: block; font-size: .72rem; color: var(--primary-text) }

.note { display: flex; gap: .375rem; font-size: .78rem; color: var(--muted-foreground) }
.note :global(svg) { flex: none; width: .85rem; height: 1lh }

.problem { padding: .45rem .6rem; border-radius: var(--radius); font-size: .8rem }
.handover { background: color-mix(in oklab, var(--destructive) 12%, transparent) }
.stuck, .short-of-time { background: color-mix(in oklab, #e0a010 20%, transparent) }
