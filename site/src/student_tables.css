.score-cell { display: inline-flex; gap: .75rem; align-items: center; white-space: nowrap }
.percent { width: 4.5ch }
