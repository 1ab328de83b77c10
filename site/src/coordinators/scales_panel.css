.scales { max-width: 52rem }
li { flex-wrap: wrap; align-items: center; row-gap: .4rem }
h3 { flex: 1; margin: 0; font-size: 1rem }
.scales .about { flex: 0 0 100%; margin: 0; overflow-wrap: anywhere }
.about p { margin: 0 }
