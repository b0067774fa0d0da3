.prose { scroll-margin-block: 5rem; }

mark {
  padding: 0.1em 0;
  border-radius: 2px;
  background: var(--highlighter);
  color: inherit;
  box-decoration-break: clone;
}

.cite {
  color: var(--cited);
  text-decoration: underline dotted 1px;
  text-underline-offset: 0.22em;
}

.cite.changed { font-weight: 700; }

@media print {
  .cite { color: inherit; text-decoration: none; }
}
