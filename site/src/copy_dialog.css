/* The list of games to copy from quotes what people have typed. */
.source { padding-block: 0.375rem; white-space: normal; overflow-wrap: anywhere }
:global([role=listbox]):has(.source) { max-height: 50dvh; overflow-y: auto }

dialog.copy-report:has(:global(table)) { width: 44rem }
.copy-report h2 { outline: none }
