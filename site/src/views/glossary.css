.glossary { --background: var(--paper); --muted: #ecdcb4; --border: var(--rule) }
.glossary :global(td) { white-space: normal; font-size: 1rem }
.trinket { display: inline-block; width: 2.25rem; margin-right: 0.5rem; vertical-align: middle }
