.glossary { --background: var(--paper); --card: var(--paper); --border: var(--rule) }
.glossary :global(:is(table, tr, th, td)) { background: var(--paper) }
.glossary :global(td) { white-space: normal; font-size: 1rem }
.trinket { display: inline-block; width: 2.25rem; margin-right: 0.5rem; vertical-align: middle }
