.history { margin: 0; padding: 0; list-style: none }
.history li { position: relative; margin: 0 .3rem; padding: 0 1.25rem 1rem; border-inline-start: 2px solid var(--border) }
.history li:last-child { border-color: transparent }
.history li::before { content: ""; position: absolute; inset-inline-start: -6px; width: 10px; height: 10px; border-radius: 50%; background: var(--primary) }
.history p { position: relative; top: -.3rem; margin: 0 0 -.3rem }
.history small { color: var(--muted-foreground) }

.columns { column-gap: 2.5rem }
.candidates li { align-items: center; gap: .75rem }
.candidates small { white-space: normal }
