h2 { font-size: 1.25rem }
.fields { display: grid; grid-template-columns: repeat(auto-fit, minmax(11rem, 1fr)); gap: 1rem }
.consequences { min-height: 2.6rem; font-size: .88rem }
.consequences p { color: var(--muted-foreground) }
ul.alert { display: grid; gap: .25rem; margin: 0; list-style: none }
li { margin: 0 }
.usual { margin-inline-end: auto }
