.make-room { width: 40rem }
h2 { margin-bottom: .25rem; font-size: 1.25rem; outline: none }
.ways { margin: 1rem 0; padding: 0; list-style: none; outline: none }
li { display: flex; flex-wrap: wrap; gap: .5rem 1rem; align-items: center; margin: 0; padding: .75rem 0; border-top: 1px solid var(--border) }
li > div { display: grid; flex: 1 1 16rem; gap: .35rem; font-size: .9rem }
b { font-weight: 600 }
footer { display: flex; justify-content: end }

button.small { flex: none }
