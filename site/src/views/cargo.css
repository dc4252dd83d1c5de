.cargo { display: grid; grid-template-columns: minmax(0, 1fr) 10.5rem; gap: 0.75rem; min-height: 9.5rem }
.hold { display: grid; grid-template-columns: 1fr 1fr; gap: 0.5rem; padding: 0.5rem }
.underfoot { display: grid; gap: 0.5rem; margin-top: 0.5rem }
.hold, .underfoot { outline: none }

p { margin: 0 }
.tracks { color: var(--rust); font-weight: 700; text-align: center }

.vacant {
  display: grid;
  place-items: center;
  min-height: 2.5rem;
  border: 1px dashed var(--faded);
  border-radius: var(--radius);
  color: var(--faded);
  font-style: italic;
}

.find {
  display: grid;
  grid-template: auto 1fr auto / 3.5rem 1fr;
  gap: 0.1rem 0.5rem;
  padding: 0.45rem 0.5rem;
  border: 1px solid var(--rule);
  border-radius: var(--radius);
  background: #fffaea;
}

.trinket { grid-row: 1 / 3; width: 100% }
h2, h3 { margin: 0; font-size: 1rem }
h3 small { color: var(--faded); font-weight: 400; font-style: italic }
h3 .exposed { color: #9c2318; font-weight: 700 }
.find p { font-size: 0.9rem; line-height: 1.2 }
.deeds { grid-column: 1 / 3; display: flex; gap: 0.35rem; margin-top: 0.25rem }
.deeds button { flex: auto }

.bin { display: grid; align-content: center; gap: 0.4rem; padding: 0.5rem; text-align: center }
.bin p { font-size: 0.85rem; line-height: 1.2 }
.gullet { display: flex; justify-content: center; gap: 0.25rem }
.gullet span { width: 2.9rem; height: 2.9rem; border-radius: 50%; background: #3d2c1e22; box-shadow: inset 0 1px 4px #0004 }
.gullet :global(canvas) { width: 100% }

@media (width < 600px) {
  .cargo, .hold { grid-template-columns: minmax(0, 1fr) }
}
