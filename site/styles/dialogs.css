dialog.help { width: 36rem }
.unkept-work h2 { overflow-wrap: anywhere }

dialog.layout-sheet { width: 50rem; max-width: 96vw }
.layout-sheet hgroup { flex: 1 1 20rem }
.layout-sheet :is(h2, hgroup p) { margin: 0 }
.layout-sheet h3 { margin-block: 1rem 0.5rem; break-after: avoid }
.layout-sheet .drawing { width: 100%; max-height: 38rem; background: var(--paper) }
.layout-sheet :is(.areas, .class-totals) { margin-top: 0.75rem }
.layout-sheet .columns > section { break-inside: avoid }

@media print {
  .layout-sheet { --paper: white; print-color-adjust: exact }
  .layout-sheet .tools { display: none }
}
