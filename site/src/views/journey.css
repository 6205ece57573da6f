.journey { display: grid; margin: 0; padding: 0; list-style: none; font-size: .85rem }
li { display: grid; grid-template-columns: 1rem 12rem 1fr 5.6rem; gap: .5rem; align-items: center; margin: 0 }
small { color: var(--muted-foreground); white-space: nowrap }
.date { text-align: end; white-space: nowrap }
.extra { color: var(--muted-foreground) }

/* The track is the month. It's shaded after the due date. */
.track {
  --due-at: calc(var(--due) / 28 * 100%);
  position: relative;
  height: 1.6rem;
  background: linear-gradient(var(--border) 0 0) center / 100% 1px no-repeat;
}
.track::after {
  content: "";
  position: absolute;
  inset: 0 0 0 var(--due-at);
  border-left: 2px solid var(--primary);
  background: var(--too-late);
}
.part:first-child .track::before {
  content: "due";
  position: absolute;
  top: -2px;
  left: calc(var(--due-at) + 5px);
  color: var(--primary-text);
  font-size: .66rem;
}
i {
  position: absolute;
  z-index: 1;
  top: calc(50% - 1.5px);
  width: calc((var(--day) - .5) / 28 * 100%);
  height: 3px;
  background: var(--channel);
  transition: width .3s;
}
i::after {
  content: "";
  position: absolute;
  inset: -3px -4px auto auto;
  width: 9px;
  height: 9px;
  border-radius: 50%;
  background: var(--channel);
}
.extra i { opacity: .4 }

@media (width <= 520px) {
  li { grid-template-columns: 1rem 1fr auto; min-height: 1.6rem }
  .track { display: none }
}
