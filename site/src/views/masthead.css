header { display: flex; flex-wrap: wrap; align-items: center; gap: 0.4rem 0.9rem }

h1 { margin: 0 auto 0 0; color: var(--paper); font-size: 1.7rem; letter-spacing: 0 }
h1 i { color: var(--gold); font-weight: 400 }

ol, ul { display: flex; margin: 0; padding: 0; list-style: none; font-size: 0.9rem }
li { margin: 0; padding: 0.1rem 0.45rem; border-radius: 1rem }
li.past { opacity: 0.6; text-decoration: line-through }
li[aria-current="true"] { background: var(--gold); color: var(--ink); font-weight: 700 }

.giants li { display: flex; align-items: center; gap: 0.3rem }
.tools { display: flex; gap: 0.4rem }
.cat { display: flex; align-items: center; gap: 0.25rem; color: var(--gold); font-size: 0.9rem }

.battery { display: flex; align-items: center; gap: 3px; color: var(--gold) }
.battery span { width: 0.6rem; height: 1.1rem; border: 1px solid; border-radius: 2px; transition: background 0.4s }
.battery .full { background: var(--gold) }

button { border: 1px solid #f5ebd055; color: var(--paper); background: none }
button:hover { background: #f5ebd022 }

/* The title gives up the room that the cat takes, so that the header stays on one line. */
@media (height >= 760px) and (width >= 1200px) {
  h1:has(+ .cat) { font-size: 1.4rem }
}

@media (height < 760px), (width < 1200px) {
  header { column-gap: 0.5rem }
  h1 { font-size: 1.35rem }
  li { padding-inline: 0.3rem }
  .wide-only { display: none }
}

@media (width < 600px) {
  h1 { width: 100% }
  h1:has(+ .cat) { width: calc(100% - 3.4rem) }
  ol, ul { margin-right: auto }
  ol, .battery { order: 1 }
  button { padding-inline: 0.4rem }
}

@media (forced-colors: active) {
  li[aria-current="true"] { forced-color-adjust: none; background: Highlight; color: HighlightText }
  .battery .full { background: CanvasText }
}
