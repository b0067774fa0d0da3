@media screen {
  .app { display: grid; grid-template: auto minmax(0, 1fr) / minmax(0, 1fr); height: 100dvh; }
  .editor-side, .report-side { position: relative; height: 100%; }
  .report-side { overflow: auto; padding: 1.75rem; background: var(--desk); }
}

@media screen and (prefers-reduced-motion: no-preference) {
  .report-side { scroll-behavior: smooth; }
}
