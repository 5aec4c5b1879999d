/* The form has a Discard of its own, so the note about restored figures goes without one. */
.receipt :global(.draft:not(:has(dl)) button) { display: none }

.outage { color: var(--muted-foreground); font-size: 0.875rem }
