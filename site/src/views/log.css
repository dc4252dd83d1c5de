/* The journal takes what room is left, however long it grows, and the book stretches if that's too little. */
.pages {
  flex: 1;
  contain: size;

  /* Its lines get at least 300 pixels, not counting the padding. The two lengths are equal in the usual
     font. The first grows with a larger one, and the second holds when a short window shrinks it. */
  box-sizing: content-box;
  min-height: max(19rem, 304px);

  padding: 0 1.1rem 0.9rem;
  overflow-y: auto;
  scrollbar-color: var(--rule) transparent;
}

h2 {
  margin: 1rem 0 0.4rem;
  color: var(--rust);
  font-size: 1.15rem;
  font-variant: small-caps;
  letter-spacing: 0.06em;
  text-align: center;
}

.entry {
  display: grid;
  grid-template-columns: 1.5rem 1fr;
  margin: 0.3rem 0;
  line-height: 1.35;
  animation: wet-ink 3s;
}

.sense { color: var(--faded); font-size: 0.8rem; padding-top: 0.1rem }
.landfall { margin-top: 0.6rem; padding-top: 0.6rem; border-top: 1px solid var(--rule) }
.alarm { color: #9c2318; font-weight: 700 }
.news { margin: 0.5rem -0.5rem; padding: 0.5rem; border-radius: var(--radius); background: #272e571c }

@keyframes wet-ink {
  from { background-color: #f6cf5580 }
}
