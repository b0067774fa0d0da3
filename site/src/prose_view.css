.prose { scroll-margin-block: 8rem; }

mark {
  padding: 0.1em 0;
  border-radius: 2px;
  background: var(--highlighter);
  color: inherit;
  box-decoration-break: clone;
}

.cite {
  color: var(--cited);
  text-decoration: underline dotted 1px;
  text-underline-offset: 0.22em;
}

.sentence { cursor: text; }
.cite:hover, .cite.lit { border-radius: 2px; background: var(--linked); box-shadow: 0 0 0 2px var(--linked); }
.cite.changed { font-weight: 700; }

@media print {
  .cite, .cite.lit { background: none; box-shadow: none; color: inherit; text-decoration: none; }
}
