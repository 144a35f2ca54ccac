.overlay { position: absolute }

.tools, .zoom {
  display: flex;
  padding: 0.25rem;
  border-radius: 0.8rem;
  background: var(--card);
  box-shadow: var(--lift);
}

.tools { top: 0.7rem; left: 0.7rem; max-width: calc(100% - 1.4rem); overflow-x: auto }
.zoom { right: 0.7rem; bottom: 0.7rem }

.tools button {
  display: grid;
  flex: none;
  justify-content: center;
  justify-items: center;
  gap: 0.1rem;
  width: 3.4rem;
  padding: 0.35rem 0 0.2rem;
  border-radius: 0.6rem;
  font-size: 0.72rem;
}

.tools svg { width: 1.2rem; height: 1.2rem }
.tools button:hover { background: var(--muted) }
.tools button[aria-pressed="true"] { background: var(--sign-yellow); color: var(--ink) }

.hint {
  bottom: 1rem;
  left: 50%;
  translate: -50%;
  width: max-content;
  max-width: calc(100% - 18rem);
  margin: 0;
  padding: 0.35rem 0.9rem;
  border-radius: 1rem;
  background: #1f2a2ce0;
  color: #fff;
  font-size: 0.85rem;
  pointer-events: none;
}

.scale-bar {
  bottom: 1.1rem;
  left: 1rem;
  border: solid;
  border-width: 0 1.5px 1.5px;
  font-size: 0.75rem;
  text-align: center;
  pointer-events: none;
}

@media screen and (max-width: 820px) {
  .tools { left: 0.3rem; max-width: calc(100% - 0.6rem) }
  .tools button { width: 2.55rem; font-size: 0.62rem }

  .hint {
    top: 4.4rem;
    bottom: auto;
    max-width: calc(100% - 1rem);
    padding: 0.2rem 0.6rem;
    font-size: 0.72rem;
  }
}
