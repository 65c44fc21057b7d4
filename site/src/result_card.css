article { scroll-margin-top: 5rem }
.voided { border-style: dashed; background: none }
.voided .prompt { color: var(--muted-foreground); text-decoration: line-through }
