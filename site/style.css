@import "stet/look";

@palette { color: #b0431c; gray: warm }

:root {
  --font-heading: "Iowan Old Style", "Palatino Linotype", Palatino, Georgia, "Liberation Serif", serif;
  --paper: light-dark(#faf4ea, #191412);
  --hatching: repeating-linear-gradient(135deg, light-dark(#7a4a2a1f, #ffffff1a) 0 1px, transparent 0 5px);
}

body { background: var(--paper) }

.by-satellite { --channel: light-dark(#2563a8, #7db4f0) }
.by-radio { --channel: light-dark(#22795a, #66cfa6) }
.by-mail { --channel: light-dark(#9a6400, #eab74f) }
.channel-icon { flex: none; width: 1rem; height: 1rem; color: var(--channel) }

.hint { color: var(--muted-foreground); font-size: .8rem }

.desk {
  display: grid;
  grid-template-columns: 16rem minmax(0, 1fr) 22rem;
  gap: 1.75rem;
  align-items: start;
  max-width: 92rem;
  margin-inline: auto;
  padding: 1.5rem 1.5rem 4rem;
}
