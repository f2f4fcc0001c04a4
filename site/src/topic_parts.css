.tags { display: flex; flex-wrap: wrap; gap: .25rem; margin: 0; padding: 0; list-style: none }
.tags li { margin: 0 }

.topic-boxes { display: grid; grid-template-columns: repeat(auto-fill, minmax(min(12rem, 45%), 1fr)); gap: .375rem }
.topic-boxes label { margin: 0; padding: .5rem .625rem; border: 1px solid var(--border); border-radius: var(--radius); cursor: pointer }
.topic-boxes label:has(:checked) { border-color: var(--primary); background: color-mix(in oklab, var(--primary) 9%, transparent) }
