.editor { display: grid; grid-template: auto minmax(0, 1fr) / minmax(0, 1fr); height: 100%; }
.editor > :global([role="tablist"]) { margin: 0; padding: 0.25rem 1.25rem 0; }
.panel { position: relative; gap: 1.5rem; margin: 0; overflow-y: auto; padding: 1.25rem 1.25rem 3rem; }
.panel > :global(*) { flex: none; }
.panel :global(section.stack) { gap: 0.65rem; }
.panel :global(h2) { font-size: 1rem; }
