.case { --gap: 2rem }
.case > .stack { --gap: 0.9rem }
