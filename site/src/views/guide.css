aside { margin: 0 -1.1rem; padding: 0.35rem 1.1rem; background: #e9d9ae }
aside p { margin: 0.35rem 0; line-height: 1.35 }

ul { display: grid; gap: 0.6rem; margin: 0; padding: 0; list-style: none; line-height: 1.35 }
.senses > span { display: inline-flex; align-items: center; gap: 0.25em; margin-right: 0.8em; vertical-align: top }

.mark {
  display: inline-block;
  width: 1.15em;
  height: 1.15em;
  border: 1px solid var(--ink);
  border-radius: 50%;
  background: var(--gold);
  font-weight: 700;
  line-height: 1;
  text-align: center;
  vertical-align: text-bottom;
}

.urgent { color: white; background: #c8372d }
.tremor { border: 5px double #a8432c; background: none }
