fieldset { display: grid; gap: .5rem }
.choice-fields { display: grid; grid-template-columns: auto 1fr; gap: .75rem; align-items: center }
.choice-fields > input { width: 1.35rem; height: 1.35rem }
.choice-fields div input { width: 100% }
.choice-fields:has(:checked) div input { border-color: var(--right); background: var(--right-tint) }
