/* In a table, the row's own link would otherwise cover this one. */
.combined-into { position: relative; z-index: 1 }

/* A long list of topics wraps, and the ticket beside it doesn't. */
b { white-space: nowrap }
