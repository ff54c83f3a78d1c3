/* A long list scrolls by itself, so that its question and the answers stay in view. */
@media screen {
  .rebooking .data-table { max-height: max(8rem, 100dvh - 19rem) }
}

/* On a wide screen, toasts keep clear of the card. */
@media screen and (min-width: 78.01rem) {
  .toasts { --toasts-inset: auto auto 1rem 1rem }
}

/* On a tablet, the guests become a row along the top. */
@media screen and (max-width: 78rem) {
  .workspace { grid-template: "guests guests" auto "day package" auto "day card" 1fr / minmax(0, 1fr) 18.5rem }
  .guest-list { grid-template-columns: auto 10rem minmax(0, 1fr); align-items: center }
  .guest-list ul { display: flex }
  .guest-list ul:not(:has(li)) { display: none }
  .guest-list li { flex: 0 0 12rem; min-width: 0 }
}

/* On a phone there's one column, and choosing a slot leaves just the lanes that matter. */
@media screen and (max-width: 52rem) {
  main { padding-inline: 0.75rem }
  .masthead { column-gap: 0; padding-inline: 0.75rem }
  .masthead h1 { font-size: 1.1rem }
  .masthead [role=tablist] { order: 1; gap: 0; width: 100%; justify-content: space-between }
  .masthead [role=tab] { padding-inline: 0.55rem }
  .tools { --gap: 0px }
  .workspace { grid-template: "guests" "package" "day" "card" / minmax(0, 1fr) }
  .guest-list { grid-template-columns: auto minmax(0, 1fr) }
  .guest-list ul, .guest-list > p { grid-column: 1 / -1 }
  .day-bar h2 { flex: 1 1 5rem; font-size: 1rem; line-height: 1.15 }
  .hand-bar { height: 4rem }
  .hand-bar p { font-size: 0.8rem }
  .board.choosing { --slot: 2rem; font-size: 0.8rem }
  .board.choosing .lane { flex-basis: 4rem }
  .board.choosing .unsuited { display: none }
}

/* The board is left off a printout, which is for the cards. */
@media print {
  html, body { background: none }
  main { padding: 0 }
  .workspace { display: block }
  .masthead, .unsaved, .guest-list, .package, .day, .day-bar, .card-panel > button, .changed-cards > header { display: none }
  .app:has(.changed-cards) > main { display: none }
  .changed-cards { width: auto; padding: 0 }
  .day-cards { display: flex; flex-wrap: wrap; gap: 5mm; margin: 0 }
  .day-card { width: 85mm; min-height: 85mm; box-shadow: none; break-inside: avoid }
}
