.family-tree {
  --line: 2px solid color-mix(in oklab, var(--muted-foreground) 45%, var(--muted));
  --reach: 1.25rem;
  overflow-x: auto; padding: 1rem 1.25rem; border-radius: var(--radius); background: var(--muted);
}

ul { margin: 0; padding: 0; list-style: none }
li { position: relative; margin: 0 }

.node {
  position: relative; display: grid; flex: none; gap: 0.6rem; height: auto; padding: 0.75rem;
  grid-template-columns: minmax(0, 1fr);
  border: 1px solid var(--border);
  border-radius: var(--radius);
  background: var(--card); text-align: start; white-space: normal; overflow-wrap: anywhere;
}

.node:hover { border-color: var(--field-green) }
.node[aria-pressed=true] {
  border-color: var(--field-green);
  box-shadow: 0 0 0 1.5px var(--field-green);
}
.heading, .standing { display: flex; gap: 0.6rem }
.heading strong { display: block; font-weight: 600; line-height: 1.25 }
.heading small { color: var(--muted-foreground) }
.parent { display: block }
.ours { position: absolute; top: -0.6rem; right: 0.75rem }

/* On a wide screen, the generations run from left to right. */
@media (width >= 48rem) {
  .family-tree > ul { width: max-content; margin-inline: auto }
  .node { width: 15.5rem; margin-block: 0.5rem; scroll-margin-inline: 1.25rem }
  li { display: flex; align-items: center }
  li ul, li li { position: relative; padding-left: var(--reach) }

  li ul::before, li li::before {
    content: "";
    position: absolute;
    top: calc(50% - 1px);
    left: 0;
    width: var(--reach);
    border-top: var(--line);
  }

  li li::after { content: ""; position: absolute; inset: 0 auto 0 0; border-left: var(--line) }
  li li:first-child::after { top: 50% }
  li li:last-child::after { bottom: 50% }
}

/* On a phone, each variation is indented under its parent. */
@media (width < 48rem) {
  .family-tree { padding: 0.75rem }
  .node { width: 100%; min-width: 13rem }
  li ul { margin-left: 0.75rem }
  li li { padding: 0.85rem 0 0 0.75rem }
  li li::before {
    content: "";
    position: absolute;
    top: 2.4rem;
    left: 0;
    width: 0.75rem;
    border-top: var(--line);
  }
  li li::after { content: ""; position: absolute; inset: 0 auto 0 0; border-left: var(--line) }
  li li:last-child::after { bottom: calc(100% - 2.4rem) }
}
