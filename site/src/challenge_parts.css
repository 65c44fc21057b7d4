.challenge { --gap: .25rem; padding-inline-start: .75rem; border-inline-start: 3px solid var(--border) }
.challenge p { margin-block: 0 }
.open { border-color: var(--warning) }
