.columns { --gap: 2rem }
.particulars { --gauge-size: 6.5rem }
:is(.particulars, .history) p { margin: 0.25rem 0; overflow-wrap: anywhere }
