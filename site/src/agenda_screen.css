.item { display: grid; gap: 0.6rem; margin-top: 1.75rem; break-inside: avoid }
.item h3 { font: 700 1.25rem/1.3 var(--font-heading); overflow-wrap: anywhere }

aside { --gap: 2rem; padding-top: 0.5rem }
aside > div { display: grid; gap: 0.5rem }
.label {
  display: flex;
  flex: 1;
  flex-direction: row;
  gap: 0.6rem;
  min-width: 0;
  padding-block: 0.35rem;
  overflow-wrap: anywhere;
}
.label a { color: inherit; font-weight: 500; text-decoration: none }
.label a:hover { text-decoration: underline }
.label small { display: block }
.item-buttons { display: grid; flex: none }
