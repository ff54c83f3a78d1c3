.board {
  --slot: 1.1rem;
  display: flex;
  overflow-x: auto;
  border: 1px solid var(--line);
  border-radius: 0.75rem;
  outline: none;
  background: var(--sheet);
  font-size: 0.72rem;
  line-height: 1.15;
  user-select: none;
}
.board header {
  display: grid;
  grid-template-columns: minmax(0, 1fr);
  align-content: center;
  height: 2.9rem;
  padding-inline: 0.25rem;
  border-bottom: 1px solid var(--line);
  text-align: center;
}
.board header strong { font: 700 1rem var(--font-heading) }
.board header small { font-size: 0.7rem; color: var(--muted-foreground) }
.board strong { overflow: hidden; text-overflow: ellipsis; white-space: nowrap }

/* A track has a row for each quarter of an hour. */
.track { position: relative; display: grid; grid-template: repeat(36, var(--slot)) / minmax(0, 1fr) }
.track > :not([popover], .time-gone) { position: relative; grid-column: 1 }

.hours { position: sticky; left: 0; z-index: 3; flex: 0 0 2.7rem; background: var(--sheet) }
.hours span { padding-top: 2px; color: var(--muted-foreground); text-align: center }

.lane { flex: 1 0 4.8rem; min-width: 0; border-left: 1px solid var(--line) }
.lane .track { background: linear-gradient(to top, var(--line) 1px, transparent 0) 0 0 / 100% calc(4 * var(--slot)) }

.guest-lane { flex: 1.2 0 5.6rem; border-right: 3px double var(--line); background: color-mix(in oklab, var(--gold) 13%, var(--sheet)) }

.time-gone { position: absolute; inset: 0 0 auto; background: var(--shade) }
.time-gone.ticking { border-bottom: 2px solid var(--gold) }

.block {
  display: grid;
  grid-template-columns: minmax(0, 1fr);
  align-content: start;
  gap: 1px;
  height: auto;
  min-height: 0;
  margin: 1px 2px 0;
  padding: 3px 2px 0 4px;
  overflow: hidden;
  border: 0;
  border-left: 3px solid var(--hue);
  border-radius: 5px;
  background: var(--wash);
  color: var(--ink);
  font: inherit;
  text-align: start;
}
.block.chosen { background: var(--ink); color: var(--sheet) }
.block.chosen .tick { background: var(--sheet); color: var(--ink) }
.block:hover { box-shadow: 0 0 0 1.5px var(--hue) }
.block.moving, .block.moving + .tail { opacity: 0.4 }
.block span { display: flex; align-items: center; gap: 3px }
.block svg { width: 0.75rem; height: 0.75rem }
.block .tick { margin: 0 2px 0 auto; padding: 2px; border-radius: 50%; background: var(--ink); color: var(--sheet); stroke-width: 4 }
.block:has(.no-soak) { gap: 0; padding-top: 1px }
.block .no-soak { padding: 1px 3px; border-radius: 3px; background: var(--gold); color: #2b1d00; font-size: 0.65rem; font-weight: 700; line-height: 1; white-space: normal }

.tail {
  display: grid;
  place-content: center;
  margin: 0 2px 1px 5px;
  border-radius: 0 0 5px 5px;
  color: var(--muted-foreground);
  font-size: 0.65rem;
}
.tail.cleaning { background: repeating-linear-gradient(135deg, var(--line) 0 1.5px, var(--sheet) 0 5px) }
.tail.rest { background: color-mix(in oklab, var(--gold) 42%, var(--sheet)); color: var(--foreground); font-style: italic }

.barred {
  display: grid;
  place-content: safe center;
  margin: 1px 0;
  overflow: hidden;
  background: repeating-linear-gradient(45deg, var(--line) 0 4px, color-mix(in oklab, var(--line) 45%, var(--sheet)) 0 8px);
  font-weight: 600;
  text-align: center;
  overflow-wrap: anywhere;
}
.barred span { padding: 0 3px; border-radius: 3px; background: var(--sheet) }

.block-menu { font-size: 0.875rem }
.block-menu strong { display: block; color: var(--foreground) }
.block-menu p { max-width: 17rem; margin: 0; padding: 0.4rem 0.5rem; color: var(--muted-foreground); font-size: 0.8rem; line-height: 1.3 }
