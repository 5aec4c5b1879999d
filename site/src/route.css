.route { --bank: 2.25rem; margin: 0; padding: 0; list-style: none }
.route > li { position: relative; margin: 0; padding-bottom: 0.75rem }

/* The river runs from each marker down to the next, and is dotted where the fuel gives out. */
.route > li:not(:last-child)::before {
  position: absolute;
  inset-block: var(--bank) 0;
  inset-inline-start: calc(var(--bank) / 2 - 2px);
  border-inline-start: 4px solid var(--chart-1);
  content: "";
}
.route > li:has(.stretch.short)::before { border-inline-start: 4px dotted var(--input) }
.route > li:has(.stretch.first)::before { border-color: var(--destructive) }

.place { display: flex; align-items: baseline; gap: 0.75rem }
.name { display: flex; flex: 1; flex-wrap: wrap; align-items: baseline; gap: 0 0.6rem; min-width: 0 }
.name h3 { margin: 0; padding-top: 0.35rem; font-size: 1.1rem; overflow-wrap: anywhere }
.name small { color: var(--muted-foreground) }
.name .way { color: var(--primary-text); font-weight: 600 }
.name .remark { flex-basis: 100%; overflow-wrap: anywhere }
.name .spill { color: var(--warning) }
.fuel { display: flex; align-items: center; gap: 0.4rem 0.6rem }
.fuel button { min-width: 4.75rem }

.marker {
  display: grid;
  flex: none;
  align-self: start;
  place-items: center;
  width: var(--bank);
  height: var(--bank);
  border: 2px solid var(--chart-1);
  border-radius: 50%;
  color: var(--primary-text);
  font-weight: 600;
}
.marker.home { border: 0; background: var(--primary); color: var(--primary-foreground) }

.turn {
  display: flex;
  align-items: center;
  gap: 0.4rem;
  margin-block: 0.5rem 0;
  margin-inline-start: calc(var(--bank) + 0.75rem);
  font-weight: 600;
}

.stretch {
  display: flex;
  flex-wrap: wrap;
  justify-content: space-between;
  gap: 0 1rem;
  max-width: none;
  margin-block: 0.5rem 0;
  margin-inline-start: calc(var(--bank) + 0.75rem);
  padding: 0.45rem 0.75rem;
  border-radius: var(--radius);
  background: var(--muted);
  color: var(--muted-foreground);
  font-size: 0.875rem;
}
.stretch strong { color: var(--destructive); font-weight: 500 }
.stretch.first {
  outline: 1.5px solid var(--destructive);
  background: var(--destructive-soft);
  color: var(--foreground);
}
.stretch.first strong { font-weight: 700 }

/* Two badges in a row would squeeze the village's name. */
@media (max-width: 45rem) {
  .fuel:has(.bought) { flex-direction: column; align-items: end }
}

@media (max-width: 30rem) {
  .name h3 { flex-basis: 100% }
  .fuel { flex-direction: column; align-items: end }
}

@media print {
  .fuel button { display: none }
}
