ul { margin: 0; padding: 0; list-style: none }
li { margin: 0; overflow-wrap: anywhere }

.within-reach {
  display: grid; gap: 0.75rem; padding: 1rem 1.25rem; border-radius: var(--radius);
  border: 1px solid color-mix(in oklab, var(--wheat) 45%, var(--card));
  background: color-mix(in oklab, var(--wheat) 14%, var(--card));
}

.within-reach h2 { display: flex; align-items: center; gap: 0.5rem }
.within-reach ul {
  display: grid;
  gap: 0.75rem 2rem;
  grid-template-columns: repeat(auto-fit, minmax(min(24rem, 100%), 1fr));
}
.within-reach li { display: flex; gap: 0.75rem }
.within-reach a { font-weight: 600 }
.within-reach small { display: block }

.resolutions { display: grid; gap: 0.75rem }
.resolutions > li { display: grid; grid-template-columns: 2fr 3fr; gap: 0.75rem 2rem }
.resolutions h2 { margin-bottom: 0.25rem; font: 700 1.35rem/1.25 var(--font-heading) }
.resolutions a { color: inherit; text-decoration: none }
.resolutions h2 a:hover { text-decoration: underline }

.standing {
  display: grid;
  grid-template-columns: auto 1fr 10rem 7rem;
  align-items: center;
  gap: 0.25rem 0.75rem;
  margin-inline: -0.5rem; padding: 0.4rem 0.5rem; border-radius: var(--radius);
}

.standing:hover { background: var(--muted) }
.result { text-align: end }

@media (width < 72rem) {
  .resolutions > li { grid-template-columns: 1fr }
}

@media (width < 40rem) {
  .standing { grid-template-columns: auto 1fr 7rem }
  .label { grid-column: span 2 }
  .progress { grid-column: 2 }
}
