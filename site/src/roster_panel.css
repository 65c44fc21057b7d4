.class-code { color: var(--primary-text); font: 700 2.25rem / 1.3 ui-monospace, monospace; letter-spacing: .15em }
