.letter {
  flex: none;
  justify-content: center;
  min-width: 1.6rem;
  height: 1.6rem;
  margin: 0;
  padding: 0 0.3rem;
  border-radius: 0.35rem; font: 700 0.95rem/1 var(--font-heading);
}

.meter {
  --fill: var(--wheat);
  display: flex;
  flex: 1;
  align-items: center;
  gap: 0.5rem;
  min-width: 0;
}
.meter.qualified { --fill: var(--field-green) }
.segments { display: flex; flex: 1; gap: 2px }
.segments i { flex: 1; height: 0.5rem; border-radius: 2px; background: var(--border) }
.segments i.filled { background: var(--fill) }
progress { flex: 1; min-width: 0; accent-color: var(--fill) }
.count { font-size: 0.82rem; font-variant-numeric: tabular-nums; white-space: nowrap }
.verdict { flex: none }
.placed { background: var(--primary); color: var(--primary-foreground) }
bdi { display: inline-block; max-width: 100%; overflow-wrap: anywhere }
