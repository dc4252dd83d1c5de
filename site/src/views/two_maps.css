.maps { position: relative; container-type: inline-size; max-width: 52rem; margin: auto; aspect-ratio: 960 / 680 }
.maps :global(canvas) { position: absolute; top: 0; right: 0; width: 100cqw; max-width: none }
.uncovered { position: absolute; inset: 0; overflow: hidden; box-shadow: -3px 0 var(--gold) }

/* The slider is invisible and covers both maps, so a drag can start anywhere. */
input { position: absolute; inset: 0; width: 100%; height: 100%; margin: 0; opacity: 0; cursor: ew-resize }

.grip {
  position: absolute;
  top: 50%;
  display: grid;
  padding: 0.6rem;
  border-radius: 50%;
  background: var(--gold);
  box-shadow: var(--lift);
  translate: -50% -50%;
  pointer-events: none;
}

input:focus-visible + .grip { outline: 3px solid var(--ink) }
