.buttons { display: flex; flex-wrap: wrap; align-items: center; gap: .375rem }
.buttons:not(:has(button)) { display: none }
.buttons > button { max-width: 100%; white-space: normal }
.buttons :global(.icon.ghost) { margin-inline-start: auto }
