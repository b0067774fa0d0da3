.paste { width: 38rem; }
form { gap: 0.75rem; }
textarea { min-height: 7rem; max-height: 11rem; font-family: ui-monospace, "DejaVu Sans Mono", monospace; white-space: pre; tab-size: 12; }
h2 { margin-bottom: 0.25rem; font-size: 1.125rem; }
p { margin: 0; }
.badge { margin-inline-start: 0.4rem; }
.example { margin-inline-end: auto; }
.preview { max-height: 15rem; }
.problems { max-height: 12rem; margin: 0; overflow-y: auto; padding: 0.6rem 0.85rem; border-radius: var(--radius); background: var(--over-wash); color: var(--over); list-style: none; }
