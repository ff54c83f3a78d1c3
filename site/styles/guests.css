.guest-list { display: grid; grid-template-columns: minmax(0, 1fr); gap: 0.6rem }
.guest-list ul, .package ul { display: grid; grid-template-columns: minmax(0, 1fr); gap: 0.25rem; margin: 0; padding: 0; list-style: none }
.guest-list ul { max-height: 48rem; overflow: auto }
.guest-list li, .package li { margin: 0 }
.new-guest { border: 1px solid var(--primary-text); background: none; color: var(--primary-text); font-weight: 600 }
.new-guest:hover { background: var(--sheet) }

.guest {
  display: grid;
  grid-template-columns: minmax(0, 1fr) auto;
  align-items: center;
  gap: 0 0.25rem;
  grid-auto-rows: 1.2rem;
  width: 100%;
  padding: 0.45rem 0.6rem;
  border: 1px solid transparent;
  border-radius: 0.6rem;
  outline-offset: -2px;
}
.guest strong, .guest small { overflow: hidden; text-overflow: ellipsis; white-space: nowrap }
.guest small { max-width: 6rem; color: var(--muted-foreground); font-size: 0.72rem; text-align: end }
.guest .need { grid-column: 2; color: var(--poor); font-weight: 600 }
.guest .need.bad { color: var(--bad) }
.guest:hover { background: var(--shade) }
.guest[aria-pressed=true] { border-color: var(--line); background: var(--sheet); box-shadow: inset 3px 0 var(--gold) }
.guest .pips { --pip: 6px; gap: 1px }

.pips { display: flex; gap: 3px }
.pip {
  --color: var(--ink, var(--primary-text));
  display: inline-block;
  flex: none;
  width: var(--pip, 9px);
  height: var(--pip, 9px);
  border: 1px solid var(--color);
  border-radius: 50%;
}
.pip.used { background: var(--color) }
.pip.booked { background: linear-gradient(to top, var(--color) 50%, transparent 0) }

.package { display: grid; grid-template-columns: minmax(0, 1fr); gap: 0.7rem }
.package header { display: grid; grid-template-columns: minmax(0, 1fr) auto; align-items: center }
.package header p { grid-column: 1 / -1; overflow-wrap: anywhere }
.package h2 { font-size: 1.4rem; overflow-wrap: anywhere }
.package p { margin: 0; font-size: 0.8rem }

.sum { display: flex; justify-content: space-between; align-items: baseline; color: var(--muted-foreground) }
.sum span { text-align: center; white-space: nowrap }
.sum b { display: block; color: var(--foreground); font-size: 1.4rem; line-height: 1.1 }
.sum small { font-size: 0.72rem }
.sum .pip { --pip: 8px; margin-right: 3px }

.ticket {
  display: flex;
  align-items: center;
  gap: 0.4rem;
  width: 100%;
  min-height: 2.25rem;
  padding: 0 0.4rem 0 0.55rem;
  border-radius: 0.5rem;
  background: var(--wash);
  color: var(--ink);
  font-size: 0.8rem;
  user-select: none;
}
.ticket strong { display: flex; flex: 1; align-items: center; gap: 0.15rem; white-space: nowrap }
.ticket .pips { flex-wrap: wrap; justify-content: end; padding-block: 0.3rem }
.ticket .stub { display: grid; flex: none; place-items: center; align-self: stretch; width: 2.9rem; padding-left: 0.35rem; border-left: 2px dashed var(--sheet); font-weight: 700 }
.ticket:enabled:hover { box-shadow: 0 0 0 1.5px var(--hue) }
.ticket[aria-pressed=true] { background: var(--ink); color: var(--sheet) }
.ticket[aria-pressed=true] .pip { --color: var(--sheet) }
.ticket[aria-pressed=true] .hot { color: inherit }
.ticket:disabled { background: color-mix(in oklab, var(--wash) 35%, var(--sheet)); opacity: 1; cursor: default }
.ticket:disabled strong { font-weight: 400 }
.hot { display: inline-flex; color: var(--bad) }
.hot svg { width: 0.8rem; height: 0.8rem }

.outlook { display: flex; align-items: center; gap: 0.4rem; color: var(--good); font-weight: 600 }
.outlook.bad { color: var(--bad) }

.outings, .exchanges { display: grid; margin: -0.25rem -0.5rem -0.5rem }
:is(.outings, .exchanges) > button { justify-content: start }
.exchanges:not(:has(*)) { display: none }
.exchanges { outline: none }
.exchanges ol { margin: 0; padding: 0; list-style: none }
.exchanges li { display: flex; justify-content: space-between; align-items: center; padding-inline-start: 0.5rem; font-size: 0.8rem }
.exchanges li button { flex: none; color: var(--primary-text); font-weight: 600 }
