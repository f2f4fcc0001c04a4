/* In a table, the row's own link would otherwise cover this one. */
.combined-into { position: relative; z-index: 1 }
