/* Sizes here are in hundredths of the chart's width, so that the labels scale with the drawing. */
.chart {
  position: relative;
  container-type: inline-size;
  aspect-ratio: 960 / 680;
  box-shadow: var(--lift);
}

.chart > :global(canvas) {
  position: absolute;
  inset: 0;
  width: 100%;
  border-radius: var(--radius);
}

.chart::after {
  content: "";
  position: absolute;
  inset: 0;
  z-index: 1;
  border-radius: var(--radius);
  background: radial-gradient(circle at 15% 50%, transparent 5%, #141a44b0 22%);
  opacity: 0;
  pointer-events: none;
  transition: opacity 0.8s;
}

.chart.dusk::after { opacity: 1 }

.room {
  position: absolute;
  translate: -50% -0.84em;
  color: #35605f;
  font-size: 1.875cqw;
  font-style: italic;
  line-height: 1;
  white-space: nowrap;
}

.destination {
  position: absolute;
  display: flex;
  flex-direction: column;
  align-items: center;
  justify-content: start;
  gap: 0.25cqw;
  width: 13cqw;
  min-height: 0;
  margin: -4.2cqw -6.5cqw;
  padding: 7.7cqw 0 0;
  border-radius: 2cqw;
  color: var(--ink);
  background: none;
  font-size: 1.55cqw;
  line-height: 1.25;
  opacity: 1;
}

.destination[aria-disabled="false"]:hover {
  background: radial-gradient(closest-side, #fffbe070, transparent);
}

.ribbon {
  padding: 0.1em 0.45em;
  border: 1px solid var(--ink);
  border-radius: 2px;
  background: #faf3df;
  white-space: nowrap;
  font-weight: 700;
}

[aria-disabled="false"]:hover .ribbon { background: var(--gold) }
[aria-disabled="true"] .ribbon { border-color: transparent; background: #faf3df70; font-weight: 400 }
[aria-current="true"] .ribbon { background: var(--ink); color: var(--paper); font-weight: 700 }

.tags { display: flex; gap: 0.2em }

/* The robot stops just below these two labels, so their tags make way for it and its rider. */
:is(#to-sofa, #to-dining_table)[aria-current="true"] .tags { align-self: start }

.fare { display: flex; align-items: center; padding-inline: 0.2em 0.4em; border-radius: 1em; background: #faf3dfcc; font-weight: 700 }
.fare :global(svg) { width: 1em; height: 1em; fill: var(--gold) }
.lair { display: flex; padding: 0.15em 0.35em; border-radius: 1em; background: #e08a36 }
.lair :global(svg) { width: 1em; height: 1em }

/* A small chart has larger words. A place's label leaves out "The" so as to fit on one line, between
   the finds above it and the water where the robot stops. */
@container (width < 600px) {
  .room { font-size: 3.2cqw; color: #1f4645; text-shadow: 0 0 2px var(--paper), 0 0 2px var(--paper) }
  #room-living_room { margin: -3.3cqw -15.4cqw; padding-inline: 0.3em; border-radius: 1em; background: #ecdcb4 }

  .destination { gap: 0.1cqw; padding-top: 7.5cqw; font-size: 2.3cqw; line-height: 1 }
  .ribbon { padding: 0 0.15em }
  .the { display: none }
  .tags > span { padding-block: 0.05em }

  #to-dock, #to-shoes, #to-doormat { padding-top: 7.9cqw }
  :is(#to-plant, #to-dining_table, #to-shoes) > span { translate: -1.2cqw }
  #to-rug > span { translate: 1cqw }
  #to-sofa .tags { align-self: start }
  #to-sofa[aria-current="true"] .tags { translate: -1.4cqw }
  #to-fridge .tags { translate: 2.4cqw }
  #to-boxes .ribbon { white-space: normal; text-align: center }

  /* Under way, the robot passes over the labels. */
  #traffic { z-index: 1; pointer-events: none }
}
