.choices { display: grid; gap: 1.5rem; align-content: start }
section { display: grid; gap: .6rem; align-content: start }
h2 { font-size: 1.1rem }
h2 small { font: 400 .85rem var(--font-sans); color: var(--muted-foreground) }

.topics { display: flex; flex-wrap: wrap; gap: .35rem }
.topics button { border-radius: 2rem }
.topics [aria-pressed="true"] {
  background: var(--primary);
  border-color: var(--primary);
  color: var(--primary-foreground);
}

.month { display: grid; grid-template-columns: repeat(7, 1fr); gap: 3px; text-align: center }
abbr { font-size: .7rem; color: var(--muted-foreground); text-decoration: none }

/* A day fills from the bottom as more lessons can arrive by it. */
.day {
  --fill: color-mix(in srgb, var(--primary) 17%, var(--card));
  position: relative;
  gap: 0;
  padding: .3rem 0 .2rem;
  border: 1px solid var(--border);
  border-radius: 6px;
  background: linear-gradient(to top, var(--fill) var(--reach), var(--card) 0);
  line-height: 1.2;
}
.day b { font-size: .9rem; font-weight: 600 }
.day small { font-size: .7rem; color: var(--muted-foreground) }
.day input { position: absolute; inset: 0; width: 100%; height: 100%; margin: 0; opacity: 0; cursor: pointer }
.day { display: grid }
.day:hover { border-color: var(--primary) }
.day:has(:checked) { background: var(--primary); border-color: var(--primary); color: var(--primary-foreground) }
.day:has(:checked) small { color: inherit }
.day:has(:focus-visible) { outline: 2px solid var(--ring); outline-offset: 1px }

@media (640px < width <= 1180px) {
  .choices { grid-template-columns: 1fr 1fr }
}

@media (width > 1180px) and (height > 34rem) {
  .choices { position: sticky; top: 1rem }
}
