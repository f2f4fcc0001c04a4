.buttons { display: flex; flex-wrap: wrap; align-items: center; gap: .375rem }
.buttons:not(:has(> button:not(.icon))) { display: contents }
.buttons > button { max-width: 100%; white-space: normal }
.way-out { margin: 0; font-size: .875rem }
