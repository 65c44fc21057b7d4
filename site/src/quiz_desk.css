article { scroll-margin-top: 5rem }

.choice { min-height: 2.9rem }
.choice:hover { border-color: var(--primary) }
.chosen { border-color: var(--primary); background: color-mix(in srgb, var(--primary) 10%, var(--card)) }
.chosen .letter { background: var(--primary); color: var(--primary-foreground) }

.jumps { display: flex; flex-wrap: wrap; gap: .35rem }
.jumps a { display: grid; place-items: center; width: 2rem; height: 2rem; border-radius: 50%; background: var(--muted); color: inherit; font-size: .85rem; text-decoration: none }
.jumps .done { background: var(--primary); color: var(--primary-foreground) }
