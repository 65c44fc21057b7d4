.spectrum { display: grid; grid-template-columns: repeat(3, minmax(0, 1fr)); gap: 2px; overflow: hidden; border-radius: var(--radius) }
.zone { display: flex; flex-direction: column; padding-block: .75rem; background: var(--muted); text-align: center }
.sweet { background: light-dark(#fdeab0, #463708); color: light-dark(#5c4200, #fbdf8c) }
.zone small { color: inherit }

.piles { display: flex; flex: 1; min-height: 3rem; margin-bottom: .5rem; padding-bottom: .35rem; border-bottom: 2px solid color-mix(in srgb, currentColor 25%, transparent) }
.pile { display: flex; flex: 1 1 0; flex-wrap: wrap-reverse; gap: 3px; place-content: flex-start center; min-width: 0 }
.dot {
  display: grid;
  place-items: center;
  width: min(2rem, 100%);
  aspect-ratio: 1;
  border: 1px solid var(--input);
  border-radius: 50%;
  background: var(--card);
  color: var(--foreground);
  font-size: .75rem;
  font-weight: 600;
  line-height: 1;
  text-decoration: none;
}
.dot:hover { border-color: var(--primary) }
.own { border-color: var(--primary); background: var(--primary); color: var(--primary-foreground) }

.guide { font-size: .85rem }
.guide small { font-size: .72rem }
.guide .points { margin-top: .25rem; font: 700 1.1rem var(--font-heading) }
