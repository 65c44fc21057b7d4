.steps { display: grid; grid-template-columns: repeat(3, 1fr); gap: .5rem; padding: 0 0 .75rem; list-style: none }
.steps li {
  display: flex;
  gap: .4rem;
  align-items: center;
  margin: 0;
  padding-top: .5rem;
  border-top: 4px solid var(--border);
  color: var(--muted-foreground);
  white-space: nowrap;
}
.steps .reached { border-color: var(--primary) }
.steps [aria-current] { color: var(--primary-text); font-weight: 650 }
