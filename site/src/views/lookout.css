figure { position: relative; flex: none; margin: 0; overflow: hidden; background: #0c0d1a }
figure :global(canvas) { display: block; width: 100%; transition: opacity 0.5s, scale 0.9s }
.leaving :global(canvas) { opacity: 0.1; scale: 1.12 }

figcaption {
  position: absolute;
  inset: 0.35rem 0.8rem auto;
  display: flex;
  align-items: baseline;
  justify-content: space-between;
  gap: 0.5rem;
  margin: 0;
  color: var(--paper);
  font-size: 0.85rem;
  text-shadow: 0 1px 3px black;
}

b { font-size: 1rem; white-space: nowrap }
i { text-align: right }

/* Here the book is as wide as the window, and a picture that wide would push the journal out of sight. */
@media (width < 900px) {
  figure :global(canvas) { max-width: 27rem; margin-inline: auto }
}
