.time-warning { margin: 0; padding: .45rem .6rem; border-radius: var(--radius); background: color-mix(in oklab, #e0a010 20%, transparent); font-size: .8rem }
