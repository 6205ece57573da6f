.chart, .lane { display: grid; gap: .3rem }
.lane + .lane { margin-top: .3rem }
.lane p { display: flex; gap: .4rem; align-items: center; font-size: .82rem }
.lane p b { font-weight: 600 }
.closed p { --channel: var(--muted-foreground); color: var(--muted-foreground) }
.closed p :global(svg) { color: inherit }
.note { margin-inline-start: auto; color: var(--muted-foreground) }

.days { position: relative; display: grid; grid-template-columns: repeat(28, minmax(0, 1fr)); height: 2.9rem }
.by-radio .days { height: 2rem }
.by-mail .days { height: 1.7rem; background: linear-gradient(var(--border) 0 0) bottom / 100% 1px no-repeat }
.days::after {
  content: "";
  position: absolute;
  inset: -2px auto -2px calc(var(--due) / 28 * 100% - 1px);
  border-left: 2px solid var(--primary);
  pointer-events: none;
  transition: left .25s;
}

.bar {
  display: flex;
  flex-direction: column-reverse;
  margin-inline: 1px;
  overflow: hidden;
  border-radius: 2px;
  background: color-mix(in srgb, var(--channel) 13%, var(--card));
}
.bar i { min-height: 2px; background: var(--channel) }
.bar i:has(+ i) { box-shadow: inset 0 1px var(--card) }

.plane { position: relative; grid-column: var(--day); display: grid; place-content: center; color: var(--channel); opacity: .55 }
.plane.loaded { opacity: 1 }
.plane b {
  position: absolute;
  top: 0;
  left: 100%;
  min-width: 1rem;
  border-radius: 1rem;
  background: var(--channel);
  color: var(--card);
  font-size: .68rem;
  line-height: 1rem;
  text-align: center;
}

.bar .striped, .plane .striped {
  --pale: color-mix(in srgb, var(--channel) 35%, var(--card));
  background: repeating-linear-gradient(var(--channel) 0 2px, var(--pale) 0 4px);
}
.plane .striped { background: repeating-linear-gradient(var(--pale) 0 2px, var(--card) 0 4px); color: var(--foreground) }

.axis { display: grid; grid-template-columns: repeat(4, 1fr); color: var(--muted-foreground); font-size: .7rem }
.axis span { padding-inline-start: 3px; border-inline-start: 1px solid var(--border) }
.caption { overflow: hidden; text-overflow: ellipsis; white-space: nowrap }
.chart:not(:has(.bar:focus-visible)) .keys { display: none }
