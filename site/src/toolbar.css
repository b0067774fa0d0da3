header { display: flex; align-items: center; gap: 0.75rem; min-height: 3.25rem; padding: 0.4rem 1.25rem; border-bottom: 1px solid var(--border); }
.title { display: flex; align-items: center; gap: 0.5rem; color: var(--primary-text); font: 700 1.2rem var(--font-serif); white-space: nowrap; }
.standing { display: flex; margin: 0; align-items: center; gap: 0.5rem; white-space: nowrap; }
.tools { flex-wrap: nowrap; gap: 0.25rem; margin-inline-start: auto; }
.standing, .remaining { min-width: 0; }
.badge { flex: none; }
.remaining { overflow: hidden; text-overflow: ellipsis; }

@media (width < 50rem) {
  header { padding-inline: 0.75rem; }
  .title, .remaining { display: none; }
}

@media print {
  header { display: none; }
}
