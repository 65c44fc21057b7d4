article { scroll-margin-top: 5rem }

/* The letter stands for the radio button, which lies unseen over its whole row. */
.choice { min-height: 2.9rem }
.choice input { position: absolute; inset: 0; width: 100%; height: 100%; margin: 0; border-radius: 0; opacity: 0; cursor: pointer }
.choice:hover { border-color: var(--primary) }
.choice:has(:focus-visible) { outline: 2px solid var(--ring); outline-offset: 2px }
.chosen { border-color: var(--primary); background: color-mix(in srgb, var(--primary) 10%, var(--card)) }
.chosen .letter { background: var(--primary); color: var(--primary-foreground) }

.jumps { display: flex; flex-wrap: wrap; gap: .35rem }
.jumps a { display: grid; place-items: center; width: 2rem; height: 2rem; border-radius: 50%; background: var(--muted); color: inherit; font-size: .85rem; text-decoration: none }
.jumps .done { background: var(--primary); color: var(--primary-foreground) }
