.duty { display: flex; flex-wrap: wrap; align-items: center; gap: .5rem }
.duty p, .overdue { margin: 0 }
ul { display: contents; list-style: none }
li { flex: none; margin: 0 }
.pill { display: flex; align-items: center; gap: .5rem; padding: .3rem; padding-inline-end: .9rem; border: 1px solid var(--border); border-radius: 2rem; background: var(--card); line-height: 1.2 }
.pill b { font-size: .85rem; font-weight: 600 }
.pill small { display: block; font-size: .75rem; color: var(--muted-foreground) }
.free { border-color: var(--primary) }
.free small { color: var(--primary-text); font-weight: 600 }

@media (max-width: 40rem) {
  ul { display: flex; gap: .5rem; width: 100%; margin: 0; padding: 0; overflow-x: auto }
}
