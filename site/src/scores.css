.score-bar { display: flex; min-width: 5rem; height: .5rem; overflow: hidden; border-radius: 1rem; background: var(--border) }
.score-bar span { background: var(--primary) }
