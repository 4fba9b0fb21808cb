/* A phone or a tablet, where the plan is above the tabs. */
.stacked { display: grid; grid-template: minmax(min-content, 57%) minmax(14rem, 1fr) / minmax(0, 1fr); overflow-y: auto }
.stacked .reports { border-top: 1px solid var(--border) }
.stacked .reports > [role="tablist"] { gap: 0.9rem }
.stacked .report:has(.outline) { padding: 0 }
.stacked .outline { height: auto }
.stacked .outline-tree { flex: none; max-height: 11rem }

@media (min-width: 641px) {
  .stacked .outline { display: grid; grid-template: auto auto auto minmax(0, 1fr) / 1fr minmax(0, 21rem); height: 100% }
  .stacked .outline > * { grid-column: 1 }
  .stacked .outline-tree { grid-row: 4; max-height: none }
  .stacked .outline > .inspector { grid-area: 1 / 2 / 5; align-content: start; border-top: 0 }
}

@media (max-width: 640px) {
  .app .top-bar { gap: 0.25rem; padding: 0.35rem 0.5rem }
  .app .top-bar .tools { gap: 0 }
  .app .top-bar button { min-width: 2rem; padding-inline: 0.4rem }
  .app .top-bar h1 { display: none }
  .stacked .figures { flex-wrap: nowrap; justify-content: space-between; gap: 0.5rem; padding: 0.4rem 0.75rem 0.6rem }
  .stacked .figures :is(dt, small, .change) { font-size: 0.75rem }
  .stacked .figures dd:not(.change) { font-size: 1.1rem }
  /* The border round the site is too thin for the zoom buttons, so they get a strip of their own. */
  .stacked .zoomable-frame { width: calc(100% - 1.75rem - 6px) }
  /* Only the classes' colours are explained. */
  .stacked .legend { padding: 0 }
  .stacked .legend li:not(:has([data-class])) { display: none }
  .stacked .details { height: 5.75rem; gap: 0; padding: 0.25rem 0.75rem; font-size: 0.82rem }
  .stacked .details dl { flex-wrap: nowrap; gap: 0.9rem; white-space: nowrap }
  .stacked .details dl > :last-child dd { white-space: normal }
}
