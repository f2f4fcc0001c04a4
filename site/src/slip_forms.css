/* Its least height keeps the dialog from jumping as boxes are ticked. */
.preview { display: grid; align-content: start; gap: .5rem; min-height: 7.5rem; font-size: .875rem }
.preview :global(p) { margin: 0 }
.verdict { font-weight: 600 }
.question { padding: .75rem; border-radius: var(--radius); background: color-mix(in oklab, #e0a010 20%, transparent) }
