form {
  display: flex;
  flex-direction: column;
  align-items: center;
  justify-content: center;
  gap: 1.25rem;
  max-width: none;
  min-height: clamp(32rem, 100dvh - 6rem, 44rem);
  padding: 1.5rem 1rem;
  text-align: center;
}

h2 { color: var(--rust); font-size: 2rem }
h3 { font-size: 1.3rem }
h2, h3, p { margin: 0 }

.choices { display: flex; justify-content: center; gap: 0.6rem; width: 100% }

.choices button {
  display: grid;
  flex: 0 1 11rem;
  place-content: center;
  justify-items: center;
  padding: 1rem 0.5rem;
  border: 1px solid var(--faded);
  border-radius: var(--radius);
  background: #fffaea;
  font-size: 1.15rem;
  text-align: center;
}

.choices button:hover { border-color: var(--ink); box-shadow: 0 2px 6px #0003 }
.choices button[aria-pressed="true"] { background: var(--gold); font-weight: 700 }
.choices :global(canvas) { width: 7rem }
.primary { align-self: center; padding-inline: 2.5rem; font-size: 1.15rem }

@media (forced-colors: active) {
  .choices button[aria-pressed="true"] { background: Highlight; color: HighlightText }
}
