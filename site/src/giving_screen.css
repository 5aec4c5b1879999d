.bar { position: relative; width: 100%; min-width: 10rem; height: 1.5rem }
.bar > span { position: absolute; inset-inline-start: 0; print-color-adjust: exact }
.bar::before { position: absolute; inset: 0.3rem 0; border-radius: 3px; background: var(--secondary); content: "" }
.given { inset-block: 0.3rem; border-radius: 3px; background: var(--chart-1) }
.given.behind { background: var(--warning-mark) }
.share { inset-block: 0; border-inline-end: 2px solid var(--foreground) }
