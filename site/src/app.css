@media screen {
  .app { display: grid; grid-template: auto minmax(0, 1fr) / minmax(0, 1fr); height: 100dvh; }
  .editor-side, .report-side { position: relative; height: 100%; }
  .report-side { overflow: auto; padding: 1.75rem; background: var(--desk); }
}

@media screen and (prefers-reduced-motion: no-preference) {
  .report-side { scroll-behavior: smooth; }
}

.flip { display: none; }
.unsaved { margin: 0; border-radius: 0; }

@media screen and (width < 50rem) {
  .flip { display: flex; height: 3rem; border-radius: 0; }
  .report-side { padding: 0.5rem; }
  main :global(.pane) { flex: 1 1 100% !important; min-width: 0; }
  main :global(.panes-divider),
  main.report-in-front :global(.pane:first-child),
  main:not(.report-in-front) :global(.pane:last-child) { display: none; }
}

@media print {
  .unsaved { display: none; }
  main :global(:is(.panes, .pane)) { display: block; height: auto; overflow: visible; }
  main :global(:is(.pane:first-child, .panes-divider)) { display: none; }
}
