.lesson {
  display: grid;
  gap: .75rem;
  padding: 1rem 1.1rem;
  border: 1px solid var(--border);
  border-radius: 12px;
  background: var(--card);
  box-shadow: 0 1px 2px #3a1d0a12;
}
.lesson.missed { border-style: dashed; background: none; box-shadow: none }

header { display: flex; gap: 1rem; align-items: start; justify-content: space-between }
header > :last-child { flex: none }
.heading { display: flex; flex-wrap: wrap; gap: .15rem .6rem; align-items: center }
.heading p { flex-basis: 100%; color: var(--muted-foreground); font-size: .9rem }
h3 { font: 600 1.15rem var(--font-heading) }

.complete { display: grid; text-align: end; line-height: 1.25 }
.complete small, .never { color: var(--muted-foreground); font-size: .78rem }
.complete b { font-size: 1.05rem }

footer { display: flex; flex-wrap: wrap; gap: .5rem 1rem; align-items: center; justify-content: space-between }
footer > :first-child { flex: 1 1 9rem }
.knock-on { color: var(--muted-foreground); font-size: .82rem }
.knock-on.costly { color: var(--primary-text) }

.squeeze { display: flex; flex-wrap: wrap; gap: .5rem; align-items: center }
.squeezed {
  display: flex;
  flex: 1 1 14rem;
  gap: .45rem;
  align-items: center;
  padding: .3rem .6rem;
  border-radius: 8px;
  background: light-dark(#fdf0cf, #3a2d10);
  color: light-dark(#664400, #f3d58e);
  font-size: .82rem;
}
@media (prefers-reduced-motion: no-preference) { .squeezed { animation: appear .5s } }
@keyframes appear { from { opacity: 0; translate: 0 -4px } }

.listed { display: flex; flex-wrap: wrap; gap: .2rem .5rem; align-items: center; padding-block: .65rem; box-shadow: none }
.listed > :global(svg) { color: var(--primary-text) }
.listed h3 { font-size: 1rem }
.listed p { margin-inline-start: auto; color: var(--muted-foreground); font-size: .82rem }
.listed footer { flex-basis: 100%; margin-top: .25rem }

@media (width <= 520px) {
  .listed p { flex-basis: 100% }
}
