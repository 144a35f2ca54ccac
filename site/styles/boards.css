.sign-entry { display: grid; gap: 0.3rem; align-content: start; break-inside: avoid }
.face { display: grid; gap: 0.3rem; margin: 0 }
.face figcaption, .held { margin: 0; font-size: 0.8rem; color: var(--muted-foreground) }
.held { padding-inline-start: 0.5rem; border-inline-start: 3px solid var(--sign-yellow) }

.blank-face {
  margin: 0;
  padding: 0.7rem;
  border: 1.5px dashed var(--input);
  border-radius: 0.5rem;
  font-size: 0.85rem;
  color: var(--muted-foreground);
}

.board {
  display: grid;
  gap: 1px;
  margin: 0;
  padding: 0;
  overflow: hidden;
  border-radius: 0.5rem;
  list-style: none;
  background: #4a585b;
}

.board li {
  display: flex;
  align-items: center;
  gap: 0.5rem;
  margin: 0;
  padding: 0.3rem 0.7rem 0.3rem 0.5rem;
  background: var(--ink);
  color: #fff;
}

.board b { min-width: 0; overflow-wrap: anywhere }
.board svg { flex: none }

.board .arrow {
  width: 1.4rem;
  height: 1.4rem;
  fill: none;
  stroke: var(--sign-yellow);
  stroke-width: 3.2;
}

.board .access {
  display: grid;
  padding: 1px;
  border-radius: 0.2rem;
  background: var(--access-blue);
  color: #fff;
}

.board .distance {
  margin-inline-start: auto;
  font-size: 0.85rem;
  white-space: nowrap;
  opacity: 0.85;
}

.board .sought { background: var(--sign-yellow); color: var(--ink) }
.board .sought .arrow { stroke: var(--ink) }
