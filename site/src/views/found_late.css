h2 { outline: none }
.found-late { min-height: 2.75rem; touch-action: manipulation }
