.stay { display: flex; gap: 0.3rem; overflow-x: auto; scroll-margin-top: 3rem }

.stay-day {
  display: grid;
  flex: 1 0 3.7rem;
  grid-template: 1.2rem 1.3rem 1rem / minmax(0, 1fr);
  place-items: center;
  gap: 0;
  padding: 0.3rem 0 0.2rem;
  border: 1px solid var(--line);
  border-radius: 0.6rem;
  outline-offset: -2px;
  background: var(--tint, var(--sheet));
  font-size: 0.82rem;
}
.stay-day:hover { border-color: var(--gold) }
.stay-day.past { background: none; color: var(--muted-foreground) }
.stay-day[aria-pressed=true] { border-color: var(--primary-text); box-shadow: inset 0 0 0 1px var(--primary-text) }
.stay-day small { color: var(--tone, var(--muted-foreground)); font-size: 0.7rem }
.stay-day[data-verdict] small { font-weight: 700 }

.chips { display: flex; gap: 1px }
.chips > span { display: grid; place-items: center; width: 1.15rem; height: 1.15rem; border-radius: 50%; background: var(--hue); color: white }
.chips svg { width: 0.8rem; height: 0.8rem }
