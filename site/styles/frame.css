/* The bar, the map and the panel fill the window. On a phone, the panel goes under the map. */
.app {
  display: grid;
  grid-template: "bar bar" auto "stage panel" minmax(0, 1fr) / minmax(0, 1fr) 25rem;
  height: 100dvh;
}

.top-bar {
  grid-area: bar;
  display: flex;
  align-items: center;
  gap: 0.5rem;
  padding: 0.5rem 0.9rem;
  border-bottom: 1px solid var(--border);
}

.top-bar h1 { margin: 0; font-size: 1.05rem; white-space: nowrap }

.logo {
  display: grid;
  padding: 0.4rem;
  border-radius: 0.5rem;
  background: var(--sign-yellow);
  color: var(--ink);
}

.site-name { width: 16rem; min-width: 4rem; margin-inline-end: auto }
.site-name:not(:hover, :focus) { border-color: transparent; background: none; box-shadow: none }
.stage { grid-area: stage; position: relative; overflow: hidden; background: var(--moss) }

.help { width: 38rem }
.help h3 { margin-block: 1rem 0.3rem; font-size: 1rem }
.help :is(p, ul) { margin-block: 0.3rem }

@media screen and (max-width: 820px) {
  .app { grid-template: "bar" auto "stage" 62dvh "panel" auto / minmax(0, 1fr); height: auto }
  .top-bar { gap: 0; padding-inline: 0.4rem }
  .top-bar > button { width: 2.2rem; min-width: 0; padding-inline: 0 }
}
