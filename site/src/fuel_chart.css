.chart { padding: 1.1rem 0 0 3rem; font-size: 0.8rem; direction: ltr; break-inside: avoid }
.plot { position: relative; display: flex; height: 11rem }

.level { position: absolute; inset-inline: 0; color: var(--muted-foreground) }
.level > span { position: absolute; right: calc(100% + 0.5rem); translate: 0 -50%; line-height: 1.2; text-align: end; white-space: nowrap }
.full { top: 0; border-top: 1px dashed var(--input) }
.dry { z-index: 1; border-top: 1px solid var(--input) }

.column { position: relative; flex: 1; min-width: 0; border-left: 1px solid var(--border) }
.column.first { background: color-mix(in srgb, var(--destructive) 9%, transparent) }
.column svg { display: block; width: 100%; height: 100% }
.fuel { fill: var(--chart-1); fill-opacity: 0.75 }
.missing { fill: var(--destructive); fill-opacity: 0.35 }
.first .missing { fill-opacity: 1 }

.gain, .loss { position: absolute; font-weight: 600 }
.gain { left: 0.2rem; translate: 0 -100%; color: var(--primary-text) }
.loss { right: 0.2rem; color: var(--destructive) }

/* Each name is centered on the line between two columns, so there's half a column at each end. */
.places { display: flex; margin-top: 1.4rem; color: var(--muted-foreground); line-height: 1.2; text-align: center }
.places::before, .places::after { flex: 0.5; content: "" }
.places > span { flex: 1; min-width: 0; overflow-wrap: anywhere }

/* The dashed line is where the boat turns back: at the end of one plot, and the start of the other. */
.way { break-inside: avoid }
.way > p { display: flex; justify-content: space-between; gap: 1rem; max-width: none; margin: 0; font-size: 0.875rem; overflow-wrap: anywhere }
.up > p > strong { flex: none }
.turning { text-align: end }
.way .plot { height: 8rem }
.up .column:last-child { border-right: 2px dashed var(--foreground) }
.down .level + .column { border-left: 2px dashed var(--foreground) }
