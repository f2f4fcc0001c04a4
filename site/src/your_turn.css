.your-turn { display: flex; flex-wrap: wrap; align-items: center; gap: .75rem .5rem; padding: .9rem 1.1rem; border: 1px solid var(--border); border-radius: var(--radius); background: var(--card); outline: none }
.your-turn.active { border-color: var(--primary); box-shadow: 0 0 0 3px color-mix(in oklab, var(--primary) 18%, transparent) }
.your-turn > :first-child { display: grid; flex: 1 1 16rem; gap: .4rem }
h2 { margin: 0; font-size: 1.25rem }
p { margin: 0 }
