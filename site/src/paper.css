.paper {
  container: paper / inline-size;
  max-width: 54rem;
  margin-inline: auto;
  padding: 3rem clamp(1rem, 5.5%, 3.5rem) 3.5rem;
  background: var(--paper);
  box-shadow: 0 1px 2px #3a2a1030, 0 10px 30px #3a2a1026;
  color: var(--ink);
  font: 1.0625rem / 1.55 var(--font-serif);
  overflow-wrap: break-word;
  print-color-adjust: exact;
  scroll-margin-top: 2rem;
}

.masthead {
  display: flex;
  flex-wrap: wrap;
  align-items: center;
  justify-content: space-between;
  gap: 1rem;
  padding-bottom: 1.25rem;
  border-bottom: 3px double var(--rule-strong);
}

.masthead > div { flex: 1 1 18rem; min-width: 0; }
.kicker { color: var(--rust); font-size: 0.8rem; letter-spacing: 0.18em; text-transform: uppercase; }
.byline { color: var(--faded-ink); font-style: italic; }

.stamp {
  padding: 0.1em 0.4em 0.1em 0.6em;
  border: 4px double currentcolor;
  border-radius: 4px;
  color: var(--over);
  font-size: 1.35rem;
  font-weight: 700;
  letter-spacing: 0.2em;
  text-transform: uppercase;
  rotate: -6deg;
}

h1, h2, h3 { color: inherit; font-family: inherit; letter-spacing: 0; }
h1 { margin-block: 0.2rem; font-size: clamp(1.8rem, 6cqi, 2.6rem); font-weight: 400; line-height: 1.1; }
h2 { margin-bottom: 0.5rem; font-size: 1.5rem; font-weight: 400; }
h3 { margin-bottom: 0.2rem; font-size: 1.0625rem; font-weight: 700; }
h3 i { margin-left: 0.3em; color: var(--faded-ink); font-weight: 400; }
.numeral { margin-right: 0.6em; color: var(--rust); font-style: italic; }
section { margin-top: 2.25rem; scroll-margin-top: 1.5rem; }

/* A column of text, with a margin beside it for a chart. */
.spread { display: grid; grid-template-columns: minmax(0, 1fr) 12rem; gap: 0.75rem 2rem; align-items: start; }
.spread :global(p + p) { margin-top: 0.6em; }
.entry { margin-top: 1rem; padding-top: 1rem; border-top: 1px solid var(--rule); break-inside: avoid; scroll-margin: 1.5rem; }

.finding { margin-bottom: 0.6em; }
.outcome { margin-top: 0.6em; }
.awaiting { margin-top: 0.6em; padding: 0.3em 0.7em; border: 1px dashed var(--over); background: var(--over-wash); color: var(--over); font-style: italic; }
.all-clear { color: var(--faded-ink); font-style: italic; }

figure { margin: 1.25rem 0 0; break-inside: avoid; }
figcaption { margin-top: 0.4rem; color: var(--faded-ink); font-size: 0.85rem; font-style: italic; }
.reading.over { color: var(--over); font-weight: 700; }
.reading.unread { color: var(--faded-ink); font-size: 0.9em; font-style: italic; white-space: normal; }
.reading.lit { border-radius: 2px; background: var(--linked); box-shadow: 0 0 0 4px var(--linked); }
.flag { margin-right: 0.3em; font-size: 0.7em; }

/* The tables are ruled as a book's are. */
figure > :global(div) { margin: 0; padding: 0; border: 0; border-block: 1.5px solid var(--rule-strong); border-radius: 0; background: none; }
figure :global(table) { color: inherit; font: inherit; font-size: 0.95rem; font-variant-numeric: lining-nums tabular-nums; }
figure :global(:is(tr, th, td)) { height: auto; border-color: var(--rule); background: var(--paper); color: inherit; font-size: inherit; }
figure :global(:is(th, td)) { padding: 0.35rem 0.5rem; }
figure :global(.figure) { white-space: normal; }
figure :global(th) { color: var(--faded-ink); font-style: italic; font-weight: 400; }

@container paper (width < 30rem) {
  .spread { grid-template-columns: minmax(0, 1fr); }
  figure :global(table) { font-size: 0.8rem; }
  figure :global(:is(th, td)) { min-width: 0; padding-inline: 0.25rem; }
}

@media print {
  .paper { --paper: white; max-width: none; padding: 0 0.5rem; box-shadow: none; font-size: 11pt; }
  .paper.draft { page: draft; }
  h2 { break-after: avoid; }
}
