.panel {
  display: flex;
  flex-direction: column;
  border: 1px solid var(--border);
  border-radius: 12px;
  background: var(--card);
  box-shadow: 0 1px 2px #3a1d0a12;
}
.contents { display: grid; gap: .9rem; padding: 1.1rem 1.1rem .3rem }
h2 { font-size: 1.15rem }

.entries { margin: 0; padding: 0; list-style: none; outline: none }
.entries:empty { display: none }
li { display: flex; align-items: start; margin: 0; padding: .55rem 0; border-top: 1px solid var(--border) }
li > div { flex: 1 }
/* This brings the lesson's title into view along with the button. */
li > button { scroll-margin-block: .6rem 2.5rem }
li > button:not(.icon) { padding-inline: .4rem }
li b { font-size: .92rem; font-weight: 600 }
li small { display: flex; gap: .3rem; align-items: center; color: var(--muted-foreground); font-size: .78rem }

.nothing { padding: .9rem; border: 1px dashed var(--input); border-radius: 8px; color: var(--muted-foreground); font-size: .85rem; text-align: center }

footer { display: flex; flex-wrap: wrap; gap: .5rem; padding: .6rem 1.1rem 1.1rem; outline: none }
footer > button { flex: 1; padding-inline: .4rem }
.alert { display: flex; flex-basis: 100%; gap: .75rem; align-items: center; justify-content: space-between; font-size: .85rem }
.alert button { flex: none }

.bar { position: sticky; z-index: 2; bottom: .75rem; justify-self: center; border-radius: 2rem; box-shadow: 0 4px 14px #0005 }
.bar small { color: inherit; font-weight: 400 }

@media screen and (width > 900px) {
  .panel { position: sticky; top: 1rem; max-height: calc(100dvh - 2rem) }
  /* The footer is outside the part that scrolls, so however tall it gets, it covers nothing. */
  .contents { overflow-y: auto }
  .bar { display: none }
}
