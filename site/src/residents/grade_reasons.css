.reasons { max-width: 52rem }
.reason { display: grid; grid-template-columns: minmax(0, 1fr) auto; align-items: center; gap: .4rem 1rem; break-inside: avoid }
h3 { margin: 0; font-size: 1rem }
.why { grid-column: 1 / -1; overflow-wrap: anywhere }
p { margin: 0 }
