.verdict {
  display: flex;
  align-items: center;
  gap: 1rem;
  padding: 1.1rem 1.25rem;
  border-radius: calc(var(--radius) * 1.5);
  background: var(--secondary);
}
.verdict h2 { margin: 0; color: inherit; font-size: clamp(1.05rem, 3vw, 1.25rem) }
.verdict p { margin-top: 0.15rem; color: var(--foreground) }
.verdict.short { background: var(--destructive-soft); color: var(--destructive) }
.verdict.enough { background: var(--success-soft); color: var(--success) }
.sign { flex: none; width: 2rem; height: 2rem }

.round { display: grid; grid-template-columns: minmax(0, 1fr); align-items: start; gap: 2rem 2.5rem; margin-top: 1.75rem }
.journey { --gap: 2rem }
aside { --gap: 1.25rem }

/* On a phone, what there is to do comes first. On a wide screen, it's beside the route. */
@media (min-width: 60rem) {
  .round:has(aside) { grid-template-columns: minmax(0, 1fr) 22rem }
  aside { order: 1 }

  /* With what was bought there are five totals, which are narrower so as to stay in one row. */
  .stats:has(> :nth-child(5)) { grid-template-columns: repeat(auto-fit, minmax(8rem, 1fr)); column-gap: 1rem }
}

@media print {
  .tools { display: none }
}
