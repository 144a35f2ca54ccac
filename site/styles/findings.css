.findings {
  grid-area: panel;
  display: flex;
  flex-direction: column;
  min-height: 0;
  border-inline-start: 1px solid var(--border);
}

.findings :is(h2, h3, p) { margin: 0 }
.findings :is(h2, h3) { font-size: 0.95rem }

.findings-body {
  display: grid;
  flex: 1;
  gap: 0.8rem;
  align-content: start;
  grid-template-columns: minmax(0, 1fr);
  grid-auto-rows: max-content;
  margin: 0;
  padding: 1rem;
  overflow-y: auto;
}

.score { display: grid; gap: 0.5rem; padding: 1rem 1rem 0.6rem }
.score strong { font-size: 1.6rem; letter-spacing: -0.02em }
.score-bar { height: 0.5rem; overflow: hidden; border-radius: 1rem; background: var(--gap-red) }
.score-bar div { height: 100%; background: var(--signed-green); transition: width 0.3s }

.gaps { display: grid; gap: 0.7rem; margin: 0; padding: 0; list-style: none; outline: none }

.gaps li {
  display: grid;
  gap: 0.2rem;
  padding: 0.8rem;
  border: 1px solid var(--border);
  border-radius: 0.7rem;
  background: var(--card);
}

.gaps .row { --gap: 0.4rem; margin-top: 0.4rem }
.gaps .badge { margin-inline-end: auto }
.lost, .advice, .near-the-end { font-size: 0.85rem }

.all-clear {
  display: grid;
  justify-items: center;
  gap: 0.6rem;
  padding: 2rem 1rem;
  font-weight: 600;
}

.all-clear svg { width: 2.5rem; height: 2.5rem; color: var(--signed-green) }

.findings [role="tablist"] { flex: none; margin: 0; padding-inline: 1rem }
.findings:focus { outline: none }
.findings-body :is(td, th) { padding-inline: 0.4rem }

.badge.near-end { height: auto; white-space: normal; line-height: 1.2; padding-block: 0.15rem }

.detail-heading, .player { display: flex; align-items: center; gap: 0.5rem }
.detail-heading h2 { flex: 1; font-size: 1.15rem; overflow-wrap: anywhere }
.player input { flex: 1; min-width: 0 }
.player span { font-size: 0.85rem; white-space: nowrap }

.story { display: grid; gap: 0.4rem; margin: 0; padding: 0; list-style: none }

.story > li {
  display: grid;
  gap: 0.25rem;
  margin: 0;
  padding: 0.55rem 0.8rem;
  border-inline-start: 4px solid var(--gap-red);
}

.story > .signed { border-color: var(--signed-green) }
.story > .held-up { border-color: var(--sign-yellow) }
.story > .out-of-range { border-color: var(--input) }
.story > .current { background: var(--muted) }
.story button { justify-self: start; font-weight: 600 }

.slider span { display: flex; justify-content: space-between }
.slider output { font-weight: 400; color: var(--muted-foreground) }
.symbols { display: flex; flex-wrap: wrap; gap: 0.15rem }
:is(.symbols, .zoom) [aria-pressed="true"] { background: var(--sign-yellow); color: var(--ink) }

/* It keeps its height when it's empty, so that the buttons below don't jump from under a click. */
.field-problem { display: block; min-height: 1lh; margin-block: -0.6rem }
