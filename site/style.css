@import "stet/look";
@import "./styles/board.css";
@import "./styles/guests.css";
@import "./styles/slots.css";
@import "./styles/stay.css";
@import "./styles/cards.css";
@import "./styles/form.css";

@palette { color: #12646b; gray: warm }

:root {
  --font-heading: "Iowan Old Style", "Palatino Linotype", Palatino, Georgia, "Liberation Serif", serif;
  --paper: #f7f2e8;
  --sheet: #fffdf8;
  --line: #e3dac8;
  --shade: #6b5a3410;
  --deepest: black;
  --tile: #0e474d;
  --gold: #dcb765;
  --good: #17693f;
  --poor: #855a00;
  --bad: #b0341c;
}

@media screen and (prefers-color-scheme: dark) {
  :root {
    --paper: #141b1c;
    --sheet: #1c2526;
    --line: #334041;
    --shade: #00000038;
    --deepest: white;
    --good: #79d6a2;
    --poor: #ecc264;
    --bad: #ff9c85;
  }
}

html, body { background: var(--paper) }
h1, h2, h3 { margin: 0; font-family: var(--font-heading); letter-spacing: 0 }

/* Whatever shows a treatment takes these three colors from it. */
[data-treatment] {
  --wash: color-mix(in oklab, var(--hue) 24%, var(--sheet));
  --ink: color-mix(in oklab, var(--hue) 50%, var(--deepest));
}
[data-treatment=thermal] { --hue: #0f9ba8 }
[data-treatment=herbal] { --hue: #7d9c22 }
[data-treatment=carbonic] { --hue: #3d7fe6 }
[data-treatment=weight] { --hue: #8a5cd0 }
[data-treatment=mud] { --hue: #a9682c }
[data-treatment=massage] { --hue: #d9527c }

/* The pattern is the fish-scale tiling of a Budapest bath. */
.masthead {
  display: flex;
  flex-wrap: wrap;
  align-items: center;
  gap: 0.25rem 2rem;
  padding: 0.6rem 1.25rem;
  border-bottom: 3px solid var(--gold);
  color: white;
  --scale: radial-gradient(circle at 50% 0, transparent 14px, #ffffff14 15px, transparent 16.5px);
  background: var(--scale) 0 0 / 32px 32px, var(--scale) 16px 16px / 32px 32px, var(--tile);
}
.masthead h1 { display: flex; align-items: center; gap: 0.5rem; font-size: 1.4rem; color: inherit }
.masthead h1 svg { color: var(--gold) }
.masthead [role=tablist] { gap: 0.25rem; padding: 0; border: 0; background: none; box-shadow: none }
.masthead [role=tab] { min-height: 2rem; margin: 0; padding: 0 0.85rem; border: 0; border-radius: 1rem; outline-offset: -2px; outline-color: var(--gold); box-shadow: none; color: white }
.masthead [role=tab]:hover { background: #ffffff24 }
.masthead [role=tab][aria-selected=true] { background: #f7f2e8; color: var(--tile) }
.tools { --gap: 0.25rem; margin-inline-start: auto }
.tools > .ghost { color: white; outline-color: var(--gold) }
.tools > .ghost:enabled:hover, .tools > .ghost[aria-expanded=true] { background: #ffffff24 }

main { max-width: 110rem; margin: auto; padding: 1rem 1.25rem 2rem }
main > .alert { margin-bottom: 1rem }
[role=tabpanel] { padding: 0; outline: none }

.workspace {
  display: grid;
  grid-template: "guests day package" auto "guests day card" 1fr / 13rem minmax(0, 1fr) 18.5rem;
  gap: 1rem;
  align-items: start;
}
.guest-list { grid-area: guests }
.package { grid-area: package }
.card-panel { grid-area: card }
.panel { padding: 1rem; border: 1px solid var(--line); border-radius: 0.75rem; background: var(--sheet) }
.day { grid-area: day; display: grid; grid-template-columns: minmax(0, 1fr); gap: 0.6rem; align-content: start }
.day-bar { --gap: 0.25rem }
.day-bar h2 { margin-inline: 0.25rem 0.5rem; font-size: 1.4rem }

.reading { max-width: 68rem; margin: 0.5rem auto }
.reading h2 { font-size: 1.6rem }
.house-rules { display: grid; grid-template-columns: repeat(auto-fit, minmax(min(18rem, 100%), 1fr)); gap: 1rem; margin: 0; padding: 0; list-style: none }
.house-rules li { margin: 0 }
.house-rules h3 { display: flex; align-items: center; gap: 0.6rem; font-size: 1.15rem }
.house-rules h3 svg { width: 2rem; height: 2rem; padding: 0.45rem; border-radius: 50%; background: var(--tile); color: var(--gold) }
.house-rules p { margin: 0.5rem 0 0 }

/* The board is left off a printout, which is for the cards. */
@media print {
  html, body { background: none }
  main { padding: 0 }
  .workspace { display: block }
  .masthead, .guest-list, .package, .day, .day-bar, .card-panel > button { display: none }
  .day-cards { display: flex; flex-wrap: wrap; gap: 5mm; margin: 0 }
  .day-card { width: 85mm; min-height: 110mm; box-shadow: none; break-inside: avoid }
}
