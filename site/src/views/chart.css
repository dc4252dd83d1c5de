/* Sizes here are in hundredths of the chart's width, so that the labels scale with the drawing. */
.chart {
  position: relative;
  container-type: inline-size;
  aspect-ratio: 960 / 680;
  box-shadow: var(--lift);
}

.chart > :global(canvas) {
  position: absolute;
  inset: 0;
  width: 100%;
  border-radius: var(--radius);
}

.chart::after {
  content: "";
  position: absolute;
  inset: 0;
  border-radius: var(--radius);
  background: radial-gradient(circle at 15% 50%, transparent 5%, #141a44b0 22%);
  opacity: 0;
  pointer-events: none;
  transition: opacity 0.8s;
}

.chart.dusk::after { opacity: 1 }

.destination {
  position: absolute;
  display: flex;
  flex-direction: column;
  align-items: center;
  justify-content: start;
  gap: 0.25cqw;
  width: 13cqw;
  min-height: 0;
  margin: -4.2cqw -6.5cqw;
  padding: 7.7cqw 0 0;
  border-radius: 2cqw;
  color: var(--ink);
  background: none;
  font-size: 1.55cqw;
  line-height: 1.25;
  opacity: 1;
}

.destination[aria-disabled="false"]:hover {
  background: radial-gradient(closest-side, #fffbe070, transparent);
}

.ribbon {
  padding: 0.1em 0.45em;
  border: 1px solid var(--ink);
  border-radius: 2px;
  background: #faf3df;
  white-space: nowrap;
  font-weight: 700;
}

[aria-disabled="false"]:hover .ribbon { background: var(--gold) }
[aria-disabled="true"] .ribbon { border-color: transparent; background: #faf3df70; font-weight: 400 }
[aria-current="true"] .ribbon { background: var(--ink); color: var(--paper); font-weight: 700 }

.tags { display: flex; gap: 0.2em }

/* The robot stops just below these two labels, so their tags make way for it and its rider. */
:is(#to-sofa, #to-dining_table)[aria-current="true"] .tags { align-self: start }

.fare { display: flex; align-items: center; padding-inline: 0.2em 0.4em; border-radius: 1em; background: #faf3dfcc; font-weight: 700 }
.fare :global(svg) { width: 1em; height: 1em; fill: var(--gold) }
.lair { display: flex; padding: 0.15em 0.35em; border-radius: 1em; background: #e08a36 }
.lair :global(svg) { width: 1em; height: 1em }

@container (width < 600px) {
  .destination { padding-top: 6.8cqw; font-size: 2.3cqw; line-height: 1 }
  .ribbon { width: 14.5cqw; padding-inline: 0; text-align: center; white-space: normal }
  #to-fridge .ribbon { width: 16cqw }
  #to-doormat .ribbon { width: 11cqw }
}
