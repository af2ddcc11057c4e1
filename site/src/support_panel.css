aside { --gap: 1.75rem; padding-top: 0.5rem }
.supporters, .prospects { --gap: 0.7rem }
.camp { padding-top: 0.7rem; border-top: 1px solid var(--border) }
.camp h3 {
  margin: 0 0 0.45rem;
  color: var(--muted-foreground);
  font-size: 0.88rem;
  font-weight: 400;
}
.names { display: flex; flex-wrap: wrap; gap: 0.4rem; margin: 0; padding: 0; list-style: none }
.names li {
  margin: 0;
  padding: 0.2rem 0.75rem;
  border: 1px dashed var(--input);
  border-radius: 1rem;
}

.supporters li {
  border: 1px solid var(--field-green);
  background: color-mix(in oklab, var(--field-green) 12%, var(--card));
}
