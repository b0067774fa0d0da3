@import "stet/look";

@palette { color: #2f5d50; gray: warm }

/* Each view's own styles are in the .css file beside it. These are the ones that they share. */
:root {
  --font-serif: "Iowan Old Style", Charter, "Palatino Linotype", Palatino, Georgia, "Liberation Serif", serif;
  --desk: light-dark(#e6dcc8, #26211a);
  --paper: #fdf9ef;
  --ink: #33291e;
  --faded-ink: #70614d;
  --rule: #e6dac2;
  --rule-strong: #a8957a;
  --rust: #9c4f1f;
  --cited: light-dark(#1f5a4a, #93d6c0);
  --over: light-dark(#ad2a1a, #ff9c8c);
  --over-wash: light-dark(#fbe6dd, #4a221b);
  --highlighter: light-dark(#fbe6a2, #574513);
  --linked: light-dark(#cfe8dc, #244a3e);
}

.hint { color: var(--muted-foreground); font-size: 0.8125rem; }
.hint.warning { color: var(--warning); }
.hint.danger { color: var(--over); }

@page {
  margin: 18mm;
  @bottom-center { content: counter(page); font: italic 10pt serif; }
}

/* The stamp is only on the first sheet, and sheets get separated. */
@page draft {
  @top-right { content: "Draft"; color: #ad2a1a; font: bold 10pt serif; }
}

.floating-panel.offers { max-height: 14.5rem; }
