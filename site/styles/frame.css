html, body { background: var(--paper) }

/* The pattern is the fish-scale tiling of a Budapest bath. */
.masthead {
  display: flex;
  flex-wrap: wrap;
  align-items: center;
  gap: 0.25rem 2rem;
  padding: 0.6rem 1.25rem;
  border-bottom: 3px solid var(--gold);
  color: white;
  --scale: radial-gradient(circle at 50% 0, transparent 14px, #ffffff14 15px, transparent 16.5px);
  background: var(--scale) 0 0 / 32px 32px, var(--scale) 16px 16px / 32px 32px, var(--tile);
}
.masthead h1 { display: flex; align-items: center; gap: 0.5rem; font-size: 1.4rem; color: inherit }
.masthead h1 svg { color: var(--gold) }
.masthead [role=tablist] { gap: 0.25rem; padding: 0; border: 0; background: none; box-shadow: none }
.masthead [role=tab] { min-height: 2rem; margin: 0; padding: 0 0.85rem; border: 0; border-radius: 1rem; outline-offset: -2px; outline-color: var(--gold); box-shadow: none; color: white }
.masthead [role=tab]:hover { background: #ffffff24 }
.masthead [role=tab][aria-selected=true] { background: #f7f2e8; color: var(--tile) }
.tools { --gap: 0.25rem; margin-inline-start: auto }
.tools > .ghost { color: white; outline-color: var(--gold) }
.tools > .ghost:enabled:hover, .tools > .ghost[aria-expanded=true] { background: #ffffff24 }

main { max-width: 110rem; margin: auto; padding: 1rem 1.25rem 2rem }
main > .alert { margin-bottom: 1rem }
.unsaved { position: sticky; top: 0.25rem; z-index: 5 }
[role=tabpanel] { padding: 0; outline: none }

.workspace {
  display: grid;
  grid-template: "guests day package" auto "guests day card" 1fr / 13rem minmax(0, 1fr) 18.5rem;
  gap: 1rem;
  align-items: start;
}
.guest-list { grid-area: guests }
.package { grid-area: package }
.card-panel { grid-area: card }
.panel { --background: var(--sheet); padding: 1rem; border: 1px solid var(--line); border-radius: 0.75rem; background: var(--sheet) }
.day { grid-area: day; display: grid; grid-template-columns: minmax(0, 1fr); gap: 0.6rem; align-content: start }
.day-bar { --gap: 0.25rem }
.day-bar h2 { margin-inline: 0.25rem 0.5rem; font-size: 1.4rem }

.reading { max-width: 68rem; margin: 0.5rem auto }
.reading h2 { font-size: 1.6rem }
.house-rules { display: grid; grid-template-columns: repeat(auto-fit, minmax(min(18rem, 100%), 1fr)); gap: 1rem; margin: 0; padding: 0; list-style: none }
.house-rules li { margin: 0 }
.house-rules h3 { display: flex; align-items: center; gap: 0.6rem; font-size: 1.15rem }
.house-rules h3 svg { width: 2rem; height: 2rem; padding: 0.45rem; border-radius: 50%; background: var(--tile); color: var(--gold) }
.house-rules p { margin: 0.5rem 0 0 }
