/* The left of the page: the outline, and the controls for the part that's selected. */
.outline {
  display: flex;
  flex-direction: column;
  height: 100%;
}

.outline-tree { flex: 1; min-height: 9rem; padding: 0.25rem 0.5rem; border: 0 }

.part { display: flex; flex: 1; align-items: center; gap: 0.4rem; min-width: 0 }
.part > svg { flex: none; color: var(--muted-foreground) }
.part-name { overflow: hidden; text-overflow: ellipsis; white-space: nowrap }
.part-copies { color: var(--primary-text); font-weight: 650 }
/* Class names get only the room that the rest of the row leaves. */
.part-class { flex: 1 1 0; min-width: 0; max-width: max-content; overflow: hidden; color: var(--muted-foreground); font-size: 0.85em; text-overflow: ellipsis; white-space: nowrap }
.part-fault { display: flex }
.part-width { margin-inline-start: auto; color: var(--muted-foreground); font-size: 0.85em; white-space: nowrap }
.part-width.fixed { color: var(--foreground); font-weight: 600 }

.outline > header {
  display: flex;
  align-items: center;
  justify-content: space-between;
  padding: 0.5rem 0.5rem 0.25rem 1rem;
}

.inspector {
  display: grid;
  grid-template-columns: minmax(0, 1fr);
  gap: 0.6rem;
  padding: 0.75rem 1rem;
  border-top: 1px solid var(--border);
  background: var(--card);
}

.inspector .tools > button { flex: 1 }
.inspector .segmented { display: flex; width: 100% }
.inspector .segmented > button { flex: 1 }
.inspector .class-choice { display: flex; flex-direction: row; align-items: center; gap: 0.75rem; white-space: nowrap }
.class-choice select { flex: 1; min-width: 0 }
.inspector-title { display: flex; align-items: center; gap: 0.75rem }
.inspector-title input { flex: 1; min-width: 0; font-weight: 600 }
.inspector-title .size { white-space: nowrap }

.first-steps { margin: 0; padding: 0.5rem 1rem }

.adding { padding: 0 0.5rem 0.25rem; border-bottom: 1px solid var(--border) }
.adding > button { flex: 1; color: var(--primary-text) }
