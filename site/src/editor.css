.editor { container: editor / inline-size; display: grid; grid-template: auto minmax(0, 1fr) / minmax(0, 1fr); height: 100%; }
.editor > :global([role="tablist"]) { gap: 0 1rem; margin: 0; padding: 0.25rem 1.25rem 0; }
.panel { position: relative; gap: 1.5rem; margin: 0; overflow-y: auto; padding: 1.25rem 1.25rem 3rem; }
.panel > :global(*) { flex: none; }
.panel :global(section.stack) { gap: 0.65rem; }
.panel :global(h2) { font-size: 1rem; }
.panel :global(.part) { padding-top: 1.25rem; border-top: 1px solid var(--border); }
.panel :global(.fields) { display: flex; align-items: end; gap: 0.6rem; }
.panel :global(.fields label) { flex: 1; min-width: 0; }
.panel :global(.fields label.longer) { flex: 2; }
.panel :global(.fields label.fitted) { flex: none; }
.panel :global(.fields :is(input, select)) { width: 100%; min-width: 0; }

.count { min-width: 1.15rem; padding-inline: 0.25rem; border-radius: 1rem; background: var(--highlighter); color: var(--foreground); font-size: 0.7rem; line-height: 1.15rem; text-align: center; }

@container editor (width < 30rem) {
  .editor > :global([role="tablist"]) { gap: 0 0.6rem; justify-content: space-between; padding-inline: 0.75rem; }
  .editor :global([role="tab"]) { gap: 0.15rem; font-size: 0.8125rem; }
  .panel { padding-inline: 0.75rem; }
}
