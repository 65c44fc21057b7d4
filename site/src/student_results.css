.big-score { color: var(--muted-foreground); font: 1.4rem / 1 var(--font-heading) }
.big-score strong { color: var(--primary-text); font-size: 3.25rem }
