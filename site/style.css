@import "stet/look";

@palette { color: #5b3fc4; gray: warm }

:root {
  --radius: 12px;
  --font-size: 15px;
  --font-heading: "Iowan Old Style", Charter, "Bitstream Charter", Georgia, serif;
  --right: light-dark(#15753c, #6ad394);
  --right-tint: color-mix(in srgb, var(--right) 14%, var(--card));
}

.page { width: 100%; max-width: 74rem; overflow-wrap: anywhere }
.short-form { max-width: 28rem }
.card.stack { --gap: .75rem }
.card.stack > * { margin-block: 0 }
.back { display: flex; width: fit-content; align-items: center; gap: .15rem; text-decoration: none }

/* Text that someone typed keeps its line breaks. */
.typed { white-space: pre-wrap }

/* A card's title is a link that covers the whole card. */
.card:has(.card-link) { position: relative }
.card:has(.card-link):hover { border-color: var(--primary) }
.card-link { color: inherit; text-decoration: none }
.card-link::after { content: ""; position: absolute; inset: 0 }

.with-aside { display: grid; grid-template-columns: minmax(0, 1fr); gap: 1.5rem; align-items: start }
@media (min-width: 52rem) {
  .with-aside { grid-template-columns: minmax(0, 1fr) 20rem }
  .with-aside > aside { position: sticky; top: 5rem }
}

/* This keeps four tabs in view on a phone. */
@media (max-width: 28rem) {
  [role=tablist] { gap: .75rem }
  [role=tab] { gap: .25rem; font-size: .875rem }
}

.question-grid { display: grid; grid-template-columns: repeat(auto-fill, minmax(min(26rem, 100%), 1fr)); gap: 1rem }
.question-grid > .card { display: flex; flex-direction: column }
.question-grid > .card > .last-line { margin-top: auto }
.prompt { font: 600 1.2rem / 1.35 var(--font-heading); white-space: pre-wrap; text-wrap: wrap }
.choices { display: grid; gap: .4rem; padding: 0; list-style: none }
.choice {
  position: relative;
  isolation: isolate;
  overflow: hidden;
  display: flex;
  gap: .7rem;
  align-items: center;
  margin: 0;
  padding: .5rem .75rem;
  border: 1px solid var(--border);
  border-radius: calc(var(--radius) - 2px);
  font-weight: 400;
}
.choice-text { flex: 1 }
.letter {
  display: grid;
  flex: none;
  place-items: center;
  width: 1.6rem;
  height: 1.6rem;
  border-radius: 50%;
  background: var(--muted);
  font-size: .8rem;
  font-weight: 700;
}
.picks { min-width: 2ch; font-variant-numeric: tabular-nums; font-weight: 600; text-align: end }
.share { position: absolute; z-index: -1; inset-block: 0; inset-inline-start: 0; background: color-mix(in srgb, var(--foreground) 8%, var(--card)) }
.choice.right .share { background: var(--right-tint) }
.choice.right { border-color: var(--right) }
.choice.right .letter { background: var(--right); color: var(--card) }
.key-mark { display: flex; gap: .2rem; align-items: center; color: var(--right); font-size: .85rem; font-weight: 600; white-space: nowrap }

.sign-in { width: 100%; max-width: 24rem; margin-inline: auto }
/* A modal dialog doesn't inherit this. */
.signed-out, .signed-out dialog { visibility: hidden }
.sign-in-again { width: 26rem; border: 0; background: none; box-shadow: none }
.sign-in-again[open] { display: grid; gap: 1rem }
.sign-in-again > .row { order: -1 }
.sign-in-again::backdrop { background: var(--background) }
fieldset[name=code] { display: contents }
