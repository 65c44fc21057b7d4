@import "stet/look";

@palette { color: #5b3fc4; gray: warm }

:root {
  --radius: 12px;
  --font-size: 15px;
  --font-heading: "Iowan Old Style", Charter, "Bitstream Charter", Georgia, serif;
}

.page { width: 100%; max-width: 62rem; overflow-wrap: anywhere }
.short-form { max-width: 28rem }
.back { display: inline-flex; align-items: center; gap: .15rem; text-decoration: none }

/* Text that someone typed keeps its line breaks. */
.typed { white-space: pre-wrap }

/* A card's title is a link that covers the whole card. */
.card:has(.card-link) { position: relative }
.card:has(.card-link):hover { border-color: var(--primary) }
.card-link { color: inherit; text-decoration: none }
.card-link::after { content: ""; position: absolute; inset: 0 }

.sign-in { width: 100%; max-width: 24rem; margin-inline: auto }
.signed-out { visibility: hidden }
.sign-in-again { width: 26rem; border: 0; background: none; box-shadow: none }
.sign-in-again[open] { display: grid; gap: 1rem }
.sign-in-again > .row { order: -1 }
.sign-in-again::backdrop { background: var(--background) }
fieldset[name=code] { display: contents }
