[data-verdict=fits] { --tone: var(--good); --tint: color-mix(in oklab, #2fbf71 22%, var(--sheet)) }
[data-verdict=no_worse] { --tone: var(--poor); --tint: color-mix(in oklab, #f0b429 26%, var(--sheet)) }
[data-verdict=worse] { --tone: var(--bad); --tint: color-mix(in oklab, #f2603f 18%, var(--sheet)) }

.slot {
  display: flex;
  align-items: center;
  justify-content: center;
  gap: 0.35rem;
  height: auto;
  min-height: 0;
  margin: 0 2px;
  padding: 0;
  border-top: 1px solid var(--sheet);
  border-radius: 3px;
  background: var(--tint);
  color: var(--tone);
  font: inherit;
  cursor: pointer;
}

.stretch {
  margin: 1px 2px;
  padding-top: 2px;
  overflow: hidden;
  border-radius: 3px;
  background: var(--shade);
  color: var(--muted-foreground);
  font-size: 0.68rem;
  text-align: center;
}

.lane > * { transition: opacity 150ms }
.lane.unsuited > * { opacity: 0.3 }

.preview, .preview + .tail { z-index: 2; pointer-events: none; outline: 1.5px dashed var(--ink, var(--muted-foreground)); outline-offset: -1px }

.hand-bar {
  display: flex;
  align-items: center;
  gap: 0.5rem;
  height: 2.6rem;
  padding: 0 0.4rem 0 0.75rem;
  border-radius: 0.6rem;
  background: var(--wash, var(--shade));
  color: var(--ink, var(--muted-foreground));
}
.hand-bar[data-treatment] { position: sticky; top: 0.25rem; z-index: 4 }
.hand-bar p { flex: 1; margin: 0; font-size: 0.85rem; line-height: 1.2 }

.carried {
  position: fixed;
  z-index: 10;
  display: flex;
  align-items: center;
  gap: 0.3rem;
  padding: 0.3rem 0.6rem;
  border-radius: 0.5rem;
  background: var(--ink);
  box-shadow: 0 6px 16px #0004;
  color: var(--sheet);
  font-size: 0.8rem;
  font-weight: 600;
  white-space: nowrap;
  translate: -50% 0.75rem;
  rotate: -3deg;
  pointer-events: none;
}
