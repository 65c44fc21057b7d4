.class-cards { display: grid; grid-template-columns: repeat(auto-fill, minmax(min(18rem, 100%), 1fr)); gap: 1rem }
.class-card { background: color-mix(in srgb, var(--primary) 8%, var(--card)) }
.class-card h2 { color: var(--primary-text); font: 700 1.4rem / 1.25 var(--font-heading) }
