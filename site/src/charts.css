svg { display: block; width: 100%; max-width: 15rem; height: auto; overflow: visible; font-size: 11px; }
g { color: var(--cited); }
g.over { color: var(--over); }
text { fill: var(--faded-ink); }
circle, .bar, .value, .peak { fill: currentcolor; }
.over :is(.value, .peak) { font-weight: 700; }

.axis { stroke: var(--rule-strong); }
.limit { stroke: var(--over); stroke-dasharray: 3 3; opacity: 0.6; }
.limit-label { fill: var(--over); font-style: italic; }
.stroke { stroke: var(--cited); stroke-width: 1.25; }
.value { paint-order: stroke; stroke: var(--paper); stroke-width: 4px; stroke-linejoin: round; }
.value, .date, .unread { text-anchor: middle; }
.gap { fill: var(--rule); opacity: 0.6; }
.unread { font-style: italic; writing-mode: vertical-rl; }
.crowded .inner .date { display: none; }
.crowded .value { font-size: 9px; }

.peaks { margin: 0.6rem 0 0; }
.name, .peak { text-anchor: end; }
.bar { opacity: 0.8; }
.tick { stroke: var(--ink); }
figcaption { margin-top: 0.35rem; color: var(--faded-ink); font-size: 0.8rem; font-style: italic; line-height: 1.3; }
