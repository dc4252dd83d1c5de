/* Only the color says whose these are, so a contrast theme has to leave it alone. */
.prints { display: inline-flex; padding: 0.15em 0.35em; border-radius: 1em; color: white; forced-color-adjust: none }
.prints :global(svg) { width: 1em; height: 1em }
