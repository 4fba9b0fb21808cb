/* The right of the page. */
.reports { display: flex; flex-direction: column; height: 100% }

.report {
  display: flex;
  flex: 1;
  flex-direction: column;
  gap: 0.75rem;
  min-height: 0;
  padding: 1rem;
  overflow-y: auto;
}

.report > * { flex: none }
.app .report h2:not(:first-child) { margin-top: 0.6rem }
.verdict { margin: 0; font-weight: 600 }

.checklist { display: grid; gap: 0.55rem; margin: 0; padding: 0 }
.checklist > li { display: grid; grid-template-columns: auto 1fr; gap: 0.5rem; margin: 0 }
.checklist p { margin: 0 }
.checklist .unmet .rule { font-weight: 600 }
.checklist .remark { color: var(--muted-foreground); font-size: 0.9rem }
.checklist .link { font-size: inherit }
.culprits { display: flex; flex-wrap: wrap; gap: 0.25rem }
.culprits > p { width: 100% }

.culprits .plot-number {
  min-width: 1.9rem;
  padding: 0.1rem 0.3rem;
  border-radius: 4px;
  background: var(--fault-land);
  color: var(--ink);
  font-size: 0.85rem;
  font-weight: 600;
  text-align: center;
}

.area-bar { display: flex; gap: 1px }
.area-bar .swatch { flex: initial; height: 1rem }

.areas { display: grid; gap: 0.3rem; margin: 0; font-variant-numeric: tabular-nums }
.areas > div { display: grid; grid-template-columns: 1fr auto 4rem }
.areas > div:last-child { padding-top: 0.3rem; border-top: 1px solid var(--border); font-weight: 600 }
.areas dt { display: flex; align-items: center; gap: 0.5rem; color: inherit; font: inherit }
.areas dd { margin: 0; text-align: end }

.reports > [role="tablist"] { flex: none; margin: 0; padding-inline: 1rem }

.by-class { font-size: 0.92rem; overflow-wrap: anywhere }
.report > .schedule { flex: 0 1 auto; min-height: 8rem; font-size: 0.92rem }
:is(.schedule, .by-class) :is(td, th) { height: 2rem; padding: 0 0.4rem }
.report > .schedule.tight { font-size: 0.82rem }
.schedule.tight :is(td, th) { padding: 0 0.2rem }
.schedule .failure { margin-inline-start: 0.3rem }
.schedule tr:has(.failure) { --row-background: color-mix(in srgb, var(--fault-land) 45%, var(--background)) }
.schedule-totals { display: grid; gap: 0.15rem; margin: 0 }

.report .note { margin: -0.35rem 0 0; color: var(--muted-foreground); font-size: 0.85rem }
.report .fields { grid-template-columns: repeat(auto-fit, minmax(5.5rem, 1fr)) }

.class-fields { display: grid; gap: 0.6rem; padding-bottom: 0.9rem; border-bottom: 1px solid var(--border) }
.class-fields .share-basis { grid-column: span 2 }
.class-title { display: flex; flex-direction: row; align-items: center; gap: 0.5rem; margin: 0 }
.class-title input { flex: 1; min-width: 0 }
.class-fields .class-title input { font-weight: 600 }

.trials { margin: 0; padding: 0; outline: 0 }

.trials > li {
  display: grid;
  grid-template-columns: 42% minmax(0, 1fr);
  align-items: start;
  gap: 0.9rem;
  margin: 0;
  padding-block: 0.75rem;
}

.trials > li + li { border-top: 1px solid var(--border) }
.thumbnail { width: 100%; max-height: 9rem }
.drawing.thumbnail .land { stroke-width: 0.4px }
.trial :is(h3, p) { margin: 0; font-size: 0.92rem; overflow-wrap: anywhere }
.trial .tools { margin-top: 0.4rem }
