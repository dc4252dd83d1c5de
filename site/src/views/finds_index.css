.finds-index { width: 56rem; padding-top: 0 }
h2 { margin: 0 }
p { margin: 0 0 0.5rem; color: var(--faded) }

/* A long index scrolls under this, so the way out stays in sight. */
.heading {
  position: sticky;
  top: 0;
  z-index: 3;
  display: flex;
  align-items: center;
  justify-content: space-between;
  padding-block: 1rem 0.25rem;
  background: var(--paper);
}

/* Here a find's name is bold, and wraps beside its picture and not under it. */
.listings :global(.name) { display: flex; align-items: center; font-weight: 700 }
.listings :global(.trinket) { flex: none }

/* Here a row is a card, and is too narrow for two cells side by side. */
@media (width < 600px) {
  .listings :global(td) { flex-basis: 100% }
}
