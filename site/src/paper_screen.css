.resolution { margin-top: 2rem }
.resolution + .resolution { padding-top: 1.5rem; border-top: 1px solid var(--border) }
h2, h3, h4, .standing { overflow-wrap: anywhere }
h3 { font: 700 1.35rem/1.3 var(--font-heading); break-after: avoid }
h4 { margin: 0; font-size: 1rem }

.wording { margin-top: 1.75rem; break-inside: avoid }
.standing, .boxes { margin-block: 0.5rem }
.wording header { display: flex; align-items: start; justify-content: space-between; gap: 1rem }
.wording label { flex: none }
.left-off { color: var(--muted-foreground) }

.boxes { display: flex; flex-wrap: wrap; align-items: center; gap: 0.5rem 1.25rem }
.blank { display: flex; align-items: center; gap: 0.5rem }
.blank::after { content: ""; width: 4rem; height: 2.25rem; border: 1px solid var(--foreground) }

@media print {
  .left-off { display: none }
}
