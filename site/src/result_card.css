article { scroll-margin-top: 5rem }
.voided { border-style: dashed; border-color: var(--input); background: none }
.voided .prompt { color: var(--muted-foreground); text-decoration: line-through }
