.route { --bank: 2.25rem; margin: 0; padding: 0; list-style: none }
.route > li { margin: 0 }

.place { display: flex; align-items: center; gap: 0.75rem }
.name { display: flex; flex: 1; flex-wrap: wrap; align-items: baseline; gap: 0 0.6rem; min-width: 0 }
.name h3 { font-size: 1.1rem; overflow-wrap: anywhere }
.name small { color: var(--muted-foreground) }
.name .remark { flex-basis: 100%; overflow-wrap: anywhere }
.name .spill { color: var(--warning) }
.fuel { display: flex; align-items: center; gap: 0.4rem 0.6rem }
.fuel button { min-width: 4.75rem }

.marker {
  display: grid;
  flex: none;
  place-items: center;
  width: var(--bank);
  height: var(--bank);
  border: 2px solid var(--chart-1);
  border-radius: 50%;
  color: var(--primary-text);
  font-weight: 600;
}
.marker.home { border: 0; background: var(--primary); color: var(--primary-foreground) }

.stretch { display: grid; grid-template-columns: var(--bank) minmax(0, 1fr); gap: 0 0.75rem }
.stretch > p {
  display: flex;
  flex-wrap: wrap;
  justify-content: space-between;
  gap: 0 1rem;
  margin-block: 0.6rem;
  padding: 0.45rem 0.75rem;
  border-radius: var(--radius);
  background: var(--muted);
  color: var(--muted-foreground);
  font-size: 0.875rem;
}
.stretch strong { color: var(--destructive); font-weight: 500 }
.stretch.first > p {
  outline: 1.5px solid var(--destructive);
  background: var(--destructive-soft);
  color: var(--foreground);
}
.stretch.first strong { font-weight: 700 }

.water { justify-self: center; border-inline-start: 5px solid var(--chart-1) }
.short .water { border-inline-start: 5px dotted var(--input) }
.first .water { border-color: var(--destructive) }

@media (max-width: 30rem) {
  .fuel { flex-direction: column; align-items: end }
}
