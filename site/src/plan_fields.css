.plan { display: grid; grid-template-columns: 20rem minmax(0, 1fr); align-items: start; gap: 1.5rem }

.stop {
  display: grid;
  flex: 1;
  grid-template-columns: minmax(0, 1fr) 13rem 10rem 2.25rem;
  align-items: end;
  gap: 0.5rem 0.75rem;
  padding-block: 0.35rem;
}
.stop > strong { align-self: center; overflow-wrap: anywhere }
.stop.last { padding-inline: 2.5rem 0.8rem }
.total { padding-block: 0.4rem; color: var(--muted-foreground) }
.total output { color: var(--foreground); font-weight: 600 }

@media (max-width: 68rem) {
  .plan { grid-template-columns: minmax(0, 1fr) }
}

@media (max-width: 44rem) {
  .stop { grid-template-columns: repeat(2, minmax(0, 1fr)) }
  .stop > strong { grid-area: 1 / 1 / 2 / 3; padding-inline-end: 2.5rem }
  .stop > button { grid-area: 1 / 2; justify-self: end }
}
