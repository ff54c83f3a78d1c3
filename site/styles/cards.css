.day-cards { display: grid; grid-template-columns: repeat(auto-fill, minmax(min(18rem, 100%), 1fr)); gap: 1.25rem; margin-top: 1rem }
.changed-cards h2 { font-size: 1.4rem }
.card-panel { display: grid; grid-template-columns: minmax(0, 1fr); gap: 0.4rem }

.day-card {
  display: flex;
  flex-direction: column;
  padding: 1.4rem 1.1rem 0.9rem;
  border: 1px solid var(--line);
  border-radius: 50% 50% 0.6rem 0.6rem / 3.5rem 3.5rem 0.6rem 0.6rem;
  outline: 1.5px solid var(--gold);
  outline-offset: -7px;
  background: var(--sheet);
  box-shadow: 0 4px 14px #3c2d0a1c;
}
.day-card header { padding-bottom: 0.5rem; border-bottom: 3px double var(--gold); text-align: center }
.day-card header small { color: var(--primary-text); font-size: 0.65rem; font-weight: 700; letter-spacing: 0.2em; text-transform: uppercase }
.day-card h3 { font-size: 1.35rem; overflow-wrap: anywhere }
.day-card header p { margin: 0; font: italic 0.95rem var(--font-heading) }

.day-card ol { flex: 1; margin: 0 0 0.6rem; padding: 0; list-style: none }
.day-card li { display: grid; grid-template-columns: 4.6rem minmax(0, 1fr) auto; align-items: center; gap: 0.4rem; margin: 0; font-size: 0.85rem; line-height: 1.2 }
.day-card li[data-treatment] { padding: 0.45rem 0 0.3rem }
.day-card .absence-line { padding: 0.45rem 0 }
.day-card li + li:is([data-treatment], .absence-line) { border-top: 1px dotted var(--gold) }
.day-card li small { display: block; color: var(--muted-foreground); font-size: 0.75rem }
.day-card .when { font-size: 0.76rem; font-variant-numeric: tabular-nums; white-space: nowrap }
.day-card .rest-line { padding-bottom: 0.45rem; color: var(--muted-foreground); font-style: italic }
.day-card .free-day { display: block; padding: 1.25rem 0; color: var(--muted-foreground); font-style: italic; text-align: center }

.day-card footer { display: flex; align-items: center; justify-content: space-between; color: var(--muted-foreground); font-size: 0.72rem }
.day-card footer svg { color: var(--gold) }

.stamp {
  display: grid;
  place-items: center;
  width: 2rem;
  height: 2rem;
  min-height: 0;
  padding: 0;
  border: 1.5px dashed var(--hue);
  border-radius: 50%;
  color: var(--hue);
  transition: rotate 150ms, background 150ms;
}
.stamp:enabled:hover { background: var(--wash) }
.stamp:enabled[aria-pressed=true] { border: 4px double var(--sheet); background: var(--ink); color: var(--sheet); rotate: -14deg; scale: 1.1; print-color-adjust: exact }
