.expedition {
  display: grid;
  grid-template: "map book" auto "cargo book" 1fr / minmax(0, 1.72fr) minmax(0, 1fr);
  gap: 0.75rem 1rem;
}

.map { grid-area: map }
.stowage { grid-area: cargo }
.book { grid-area: book; display: flex; flex-direction: column; overflow: hidden }

.running-head {
  display: flex;
  align-items: center;
  justify-content: space-between;
  padding: 0.25rem 1.1rem;
  border-bottom: 1px solid var(--rule);
}

.running-head i { color: var(--faded) }

footer {
  display: flex;
  align-items: center;
  justify-content: space-between;
  gap: 0.5rem;
  padding: 0.55rem 1.1rem;
  border-top: 1px solid var(--rule);
}

footer p { margin: 0; font-style: italic }

@media (width >= 900px) {
  .over { row-gap: 0 }
}

@media (width < 900px) {
  .expedition { grid-template: "map" auto "book" auto "cargo" auto / minmax(0, 1fr) }
  .book { min-height: 36rem }
}
