.change { width: 40rem }
h2 { margin-bottom: 1rem; font-size: 1.25rem }
.fields { display: grid; grid-template-columns: repeat(auto-fit, minmax(11rem, 1fr)); gap: 1rem; align-items: start }
fieldset { display: flex; flex-wrap: wrap; gap: .5rem 1.25rem; margin: 0 }
p { font-size: .88rem }
