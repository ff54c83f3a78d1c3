.guest-form { width: 50rem }
.closure-form, .outing-form, .exchange-form { width: 34rem }
.rebooking, .changed-cards { width: 56rem }
:is(.guest-form, .closure-form, .outing-form, .exchange-form, .rebooking) h2 { font-size: 1.4rem }
:is(.guest-form, .closure-form, .outing-form, .exchange-form, .rebooking) footer { justify-content: end }
:is(.guest-form, .outing-form) footer .danger { margin-inline-end: auto }

.fields { display: flex; flex-wrap: wrap; gap: 0.75rem }
.fields > * { flex: 1 1 5.5rem; min-width: 0 }
.fields > :first-child { flex: 2 1 10rem }
.fields > .time-of-day { flex-basis: 16rem }

:is(.closure-form, .exchange-form) .fields > * { flex: 1 1 10rem }
.closure-actions { display: inline-flex; gap: 0.5rem }
.weekdays { display: flex; flex-wrap: wrap; gap: 0.25rem 1rem }

.packages { display: grid; grid-template-columns: repeat(auto-fit, minmax(min(16rem, 100%), 1fr)); gap: 0.5rem; align-items: stretch }
.packages label { align-items: start; width: auto; padding: 0.6rem 0.7rem; border: 1px solid var(--line); border-radius: 0.6rem; font-size: 0.85rem; cursor: pointer }
.packages label:has(:checked) { border-color: var(--primary-text); box-shadow: inset 0 0 0 1px var(--primary-text) }
.packages strong { display: block; font: 700 1.05rem var(--font-heading) }
.packages small { display: block; color: var(--muted-foreground); font-size: 0.75rem; line-height: 1.3 }
