.finds-table { --background: var(--paper); --card: var(--paper); --border: var(--rule) }
.finds-table :global(:is(table, tr, th, td)) { background: var(--paper) }
.finds-table :global(td) { white-space: normal; font-size: 1rem }

/* The picture sits in the line of the name, unless a table lays the two out for itself. */
.name { display: contents }
.trinket { display: inline-block; width: 2.25rem; margin-right: 0.5rem; vertical-align: middle }
