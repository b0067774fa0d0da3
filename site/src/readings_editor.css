input { width: 5.25rem; min-width: 0; height: 2rem; min-height: 0; font-variant-numeric: tabular-nums; text-align: end; }
input.over { border-color: var(--over); background: var(--over-wash); color: var(--over); font-weight: 600; }
input.unread { border-style: dashed; background: none; color: var(--muted-foreground); font-style: italic; }
input.lit { border-color: var(--cited); box-shadow: 0 0 0 1px var(--cited), 0 0 0 4px var(--linked); }
section :global(:is(th, td)) { height: auto; padding: 0.25rem; }
section :global(tr) { height: auto; }
section :global(.readings) { max-height: max(20rem, 55vh); }
