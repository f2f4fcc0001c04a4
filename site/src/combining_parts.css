/* In a table, the row's own link would otherwise cover this one. */
.combined-into { position: relative; z-index: 1 }

/* A long list of topics wraps, and the ticket beside it doesn't. */
b { white-space: nowrap }
small { white-space: normal }

/* A long queue scrolls, so that Cancel stays in view. */
.stack :global([role=listbox]) { max-height: 15rem; overflow-y: auto; grid-auto-rows: max-content }
