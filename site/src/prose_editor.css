.passage { display: grid; grid-template-columns: minmax(0, 1fr); gap: 0.25rem; }
.layers { position: relative; border-radius: var(--radius); background: var(--card); }

/* The two layers have to wrap their lines at exactly the same places. */
.backdrop, textarea {
  min-height: 4.6rem;
  padding: 0.55rem 0.75rem;
  border: 1px solid var(--input);
  font: 1.0625rem / 1.6 var(--font-serif);
  font-kerning: none;
  font-variant-ligatures: none;
  letter-spacing: normal;
  overflow-wrap: break-word;
  text-wrap: wrap;
  white-space: pre-wrap;
}

.backdrop { border-color: transparent; color: transparent; }
textarea { position: absolute; inset: 0; width: 100%; height: 100%; max-height: none; overflow: hidden; background: none; resize: none; }
.marked { background: var(--highlighter); }
.token { border-radius: 3px; background: var(--linked); }
.offer { display: flex; flex: 1; justify-content: space-between; gap: 2rem; }
.offer b { color: var(--cited); font-weight: 600; }
.untied { color: var(--warning); }
