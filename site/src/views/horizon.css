.horizon {
  --ground: 6.1rem;
  position: relative;
  background:
    linear-gradient(light-dark(#9c3a17, #3d1c12), light-dark(#7f2c11, #2a140e)) bottom / 100% var(--ground) no-repeat,
    radial-gradient(circle at 58% calc(100% - var(--ground) - 1.5rem), light-dark(#fff6d8, #e9dfc0) 2.1rem, light-dark(#fff0c066, #e9dfc01f) 2.2rem, transparent 9rem),
    linear-gradient(light-dark(#cfe0e3, #131a33), light-dark(#fbe3b8, #3a3355) 35%, light-dark(#f6b274, #8a4a45) 62%);
}
.ranges { position: absolute; bottom: var(--ground); width: 100%; height: 3.6rem }
.far { fill: light-dark(#e39a6b, #5c3640) }
.near { fill: light-dark(#d27b4a, #4a2a2c) }

.scene { position: relative; display: grid; grid-template-columns: 23rem minmax(0, 1fr); gap: 1rem; max-width: 92rem; margin-inline: auto; padding-inline: 1.5rem }
.title { display: grid; grid-template-rows: 1fr var(--ground) }
hgroup { display: grid; gap: .4rem; align-content: start; padding-block: 1.3rem 1.6rem; color: light-dark(#3a190d, #fbeed6) }
h1 { font-size: 2.2rem; line-height: 1.05; letter-spacing: -.01em }
hgroup p { margin: 0; color: inherit; font-size: .92rem; line-height: 1.4 }
.prompt { align-self: center; color: #fbe3c8; font-size: .88rem }
.prompt b { display: block; color: #fff; font: 600 1.25rem var(--font-heading) }

ul { display: flex; align-items: end; margin: 0; padding: 0; overflow-x: auto; list-style: none; scrollbar-width: none }
li { flex: 1 0 9.5rem; margin: 0 }
.drawing { cursor: pointer }
.drawing :global(svg) { max-width: 12.5rem; margin-inline: auto }

.ground { display: grid; place-content: center; height: var(--ground); color: #fbe3c8; font-size: .85rem; line-height: 1.3; text-align: center }
.picked .ground { background: #0000002e; box-shadow: inset 0 -4px #ffd24d; color: #fff }
.ground small { color: inherit; font-size: .74rem }
.pupils { display: flex; gap: .35rem; justify-content: center; margin-bottom: .35rem }
button { border: 1px solid #fbe3c899; border-radius: 2rem; background: none; color: #fff; font-weight: 600 }
button:hover { background: #ffffff26 }
button[aria-pressed="true"] { border-color: #ffd24d; background: #ffd24d; color: #3a190d }
button:focus-visible { outline-color: #fff }

@media (width <= 1180px) {
  .scene { grid-template-columns: minmax(0, 1fr); gap: 0; padding-inline: 0 }
  .title { display: block; padding-inline: 1rem }
  hgroup { padding-bottom: .4rem }
  h1 { font-size: 1.8rem }
  .prompt, .prompt b { display: inline; color: light-dark(#3a190d, #fbeed6); font: .88rem/1.4 var(--font-sans) }
  .prompt b { font-weight: 700 }
}
