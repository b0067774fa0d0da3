section:focus { outline: none; }

.task {
  display: grid;
  gap: 0.3rem;
  padding: 0.65rem 0.85rem;
  border: 1px solid color-mix(in srgb, var(--warning) 22%, transparent);
  border-radius: var(--radius);
  background: color-mix(in srgb, var(--highlighter) 35%, var(--card));
}

h3 { color: var(--warning); font-size: 0.8125rem; font-weight: 600; }
blockquote { margin: 0; padding: 0; border: 0; color: inherit; font: 1.0625rem / 1.4 var(--font-serif); overflow-wrap: anywhere; }
footer { display: flex; align-items: center; justify-content: end; gap: 0.35rem; }
footer > :first-child { flex: 1 1 11rem; margin: 0; padding: 0; color: var(--muted-foreground); font-size: 0.8125rem; list-style: none; }
li { margin: 0; }

.high { border-color: color-mix(in srgb, var(--over) 22%, transparent); background: color-mix(in srgb, var(--over-wash) 55%, var(--card)); }
.high h3 { color: var(--over); }
button { flex: none; }
