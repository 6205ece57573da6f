.versions { display: flex; flex-wrap: wrap; gap: .4rem }
.version {
  position: relative;
  display: grid;
  gap: 0;
  align-content: start;
  padding: .35rem .65rem;
  border: 1px solid var(--input);
  border-radius: 8px;
  font-size: .85rem;
  line-height: 1.35;
}
.version b { font-weight: 600 }
.version small { color: var(--muted-foreground); font-size: .75rem }
.version input { position: absolute; inset: 0; width: 100%; height: 100%; margin: 0; opacity: 0; cursor: pointer }
label.version:hover { border-color: var(--primary) }
.version:has(:checked) {
  border-color: var(--primary);
  background: color-mix(in srgb, var(--primary) 9%, var(--card));
  box-shadow: inset 0 0 0 1px var(--primary);
}
.version:has(:focus-visible) { outline: 2px solid var(--ring); outline-offset: 2px }
.blocked { border-color: transparent; background: var(--muted); color: var(--muted-foreground) }
.blocked.selected { border: 1px dashed var(--primary) }

@media (width <= 520px) {
  .versions { display: grid; grid-template-columns: 1fr 1fr }
}
