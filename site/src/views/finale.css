article { width: 100%; max-width: 64rem; margin: auto; padding: 1.5rem clamp(0.75rem, 4vw, 3rem) }
hgroup { margin-bottom: 1rem; text-align: center }
h2 { margin: 0; color: var(--rust); font-size: clamp(1.8rem, 5vw, 2.6rem) }
.verdict { color: var(--ink); font-size: 1.15rem }
p { max-width: none; margin: 0 }

h3 {
  display: flex;
  align-items: center;
  gap: 1rem;
  margin: 1.25rem 0 0.5rem;
  color: var(--rust);
  font-size: 1.2rem;
  font-variant: small-caps;
  letter-spacing: 0.06em;
}

h3::before, h3::after { content: ""; flex: 1; border-top: 1px solid var(--rule) }

.pair { display: grid; grid-template-columns: 1fr 2.75rem 1fr; gap: 0.9rem; padding: 0.35rem 0 }
.pair :global(canvas) { display: block; width: 100% }
.headings { margin-top: 1.5rem; font-size: 1.35rem; font-weight: 700 }
.heroic { font-size: 1.08rem; font-style: italic; line-height: 1.35 }
.truth { font-family: system-ui, "Liberation Sans", sans-serif; font-size: 0.92rem; color: #22303a }

mark { padding: 0.1rem 0.45rem; border-radius: 1rem; color: white; font-size: 0.8rem; white-space: nowrap }
.closer { background: #2f6b3f }
.apart { background: #9c2318 }

#afterward .pair { padding: 1rem; border-radius: var(--radius); background: #f6cf5555 }

footer { display: flex; flex-wrap: wrap; justify-content: center; gap: 0.75rem; margin-top: 1.5rem }
footer p { width: 100%; font-style: italic; text-align: center }

@media (width < 600px) {
  .pair { grid-template-columns: 1fr 0 1fr; gap: 0.4rem }
  .headings { font-size: 1.05rem }
  .heroic { font-size: 0.95rem }
  .truth { font-size: 0.8rem }
  mark { font-size: 0.7rem }
}
