/* How much fits in a row depends on the font as well as the window, so the bin, the cards and their
   buttons each go to a new row when they need to. */
.cargo { display: flex; flex-wrap: wrap; gap: 0.75rem; min-height: 9.5rem }

/* Beside the bin, the hold grows so much faster that it takes nearly all the spare room. The bin has
   to grow a little, so that it fills a row that it has to itself. */
.hold {
  display: grid;
  flex: 999 1 13.5rem;
  grid-template-columns: repeat(auto-fit, minmax(min(12.5rem, 100%), 1fr));
  gap: 0.5rem;
  padding: 0.5rem;
}

.underfoot { display: grid; gap: 0.5rem; margin-top: 0.5rem }
.hold, .underfoot { outline: none }

p { margin: 0 }
.tracks { color: var(--rust); font-weight: 700; text-align: center }

.vacant {
  display: grid;
  place-items: center;
  min-height: 2.5rem;
  border: 1px dashed var(--faded);
  border-radius: var(--radius);
  color: var(--faded);
  font-style: italic;
}

.find {
  container-type: inline-size;
  display: grid;
  grid-template: auto 1fr auto / 3.5rem minmax(0, 1fr);
  gap: 0.1rem 0.5rem;
  padding: 0.45rem 0.5rem;
  border: 1px solid var(--rule);
  border-radius: var(--radius);
  background: #fffaea;
}

.trinket { grid-row: 1 / 3; width: 100% }
h2, h3 { margin: 0; font-size: 1rem }
h3 small { color: var(--faded); font-weight: 400; font-style: italic }
h3 .exposed { color: #9c2318; font-weight: 700 }
.find p { font-size: 0.9rem; line-height: 1.2 }
.deeds { grid-column: 1 / 3; display: flex; flex-wrap: wrap; gap: 0.35rem; margin-top: 0.25rem }
.deeds button { flex: auto }

/* In a card this narrow, a long name doesn't fit beside the picture. */
@container (width < 11rem) {
  .trinket { grid-row: 1; width: 2rem }
  h3, .find p { grid-column: 1 / 3 }
}

.bin { display: grid; flex: 1 0 10.5rem; align-content: center; gap: 0.4rem; padding: 0.5rem; text-align: center }
.bin p { font-size: 0.85rem; line-height: 1.2 }
.gullet { display: flex; justify-content: center; gap: 0.25rem }
.gullet span { width: 2.9rem; height: 2.9rem; border-radius: 50%; background: #3d2c1e22; box-shadow: inset 0 1px 4px #0004 }
.gullet :global(canvas) { width: 100% }

@media (width < 600px) {
  .hold { flex-basis: 100%; grid-template-columns: minmax(0, 1fr) }
}

@media (forced-colors: active) {
  .gullet span { border: 1px solid }
}
