.bar { position: relative; width: clamp(12rem, 32vw, 26rem); height: 1.5rem; margin-block: 0.4rem }
.bar > span { position: absolute; inset-inline-start: 0; print-color-adjust: exact }
.given { inset-block: 0.3rem; border-radius: 3px; background: var(--chart-1) }
.given.behind { background: var(--warning-mark) }
.share { inset-block: 0; border-inline-end: 2px solid var(--foreground) }
