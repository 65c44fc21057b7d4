.score-cell { display: inline-flex; gap: .75rem; align-items: center; white-space: nowrap }
.percent { width: 5ch }
.bar { width: min(14vw, 11rem) }
