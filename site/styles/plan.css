/* The middle of the page: the figures, the paper that the plan is on, and the legend. */
.plan {
  display: grid;
  /* 240px draws a site's longer side at least 200px. A window that's too short for that scrolls. */
  grid-template: auto minmax(240px, 1fr) auto auto / minmax(0, 1fr);
  min-height: 100%;
  background: var(--paper);
}

.paper { position: relative }
.paper .drawing { width: 100%; height: 100% }

.figures {
  display: flex;
  flex-wrap: wrap;
  justify-content: space-around;
  gap: 0.5rem 1.5rem;
  margin: 0;
  padding: 0.75rem 1.25rem 1rem;
}

.figures dt { color: var(--muted-foreground); font-size: 0.85rem }
.figures dd { margin: 0; font-size: 1.6rem; font-weight: 650; line-height: 1.2 }
.figures > div { position: relative }
.figures .change { position: absolute; top: 100%; font-size: 0.85rem; line-height: 1 }
.figures small { color: var(--muted-foreground); font-size: 0.9rem; font-weight: 400 }

.legend {
  display: flex;
  flex-wrap: wrap;
  justify-content: center;
  gap: 0.25rem 1rem;
  margin: 0;
  padding: 0.5rem 1rem 0.75rem;
  color: var(--muted-foreground);
  font-size: 0.8rem;
}

.legend li { display: flex; align-items: center; gap: 0.35rem; margin: 0 }

.swatch {
  display: inline-block;
  flex: none;
  width: 0.85em;
  height: 0.85em;
  border: 1px solid color-mix(in srgb, var(--ink) 45%, transparent);
  border-radius: 2px;
}

.swatch.plot { background: var(--plot) }
.swatch.building { background: var(--building) }
.swatch.park { background: var(--park) }
.swatch.road { background: var(--road) }
.swatch.fault { background: var(--fault-land); border-color: var(--fault) }
.swatch.gate { background: var(--chosen); border: 0; clip-path: polygon(50% 0, 100% 100%, 0 100%) }

/* It keeps its height whatever it shows, so that the plan doesn't move under the pointer. */
.details {
  display: grid;
  align-content: safe center;
  gap: 0.4rem;
  height: 7rem;
  padding: 0.5rem 1.25rem;
  overflow-y: auto;
  border-top: 1px solid var(--border);
  background: var(--card);
}

.details :is(h2, p, dl, dd) { margin: 0 }
.details header { display: flex; align-items: baseline; gap: 0.75rem }
.details .badge { flex: none }
.details h2 { flex: none; font-size: 1.1rem }
.details dl { display: flex; flex-wrap: wrap; gap: 0.25rem 1.75rem }
.details dt { color: var(--muted-foreground); font-size: 0.8rem }
.details .hint { max-width: 32rem; margin: auto; text-align: center }

/* The zoom buttons stand in a column, so that they stay in the border beside the site. */
.paper div:has(> button) { flex-direction: column; gap: 2px; inset-inline-end: 4px }
.paper div > button { width: 1.75rem; min-width: 0; height: 1.75rem; min-height: 0; padding: 0 }
