.welcome { display: grid; grid-template: 1fr auto / minmax(0, 1fr); min-height: 100dvh }

.front {
  display: grid;
  grid-template-columns: repeat(auto-fit, minmax(min(20rem, 100%), 1fr));
  gap: 2rem 4rem;
  align-content: center;
  align-items: center;
  width: 100%;
  max-width: 60rem;
  margin-inline: auto;
  padding: 2rem 1.25rem;
}

h1 { font-size: clamp(2.2rem, 5vw, 3.4rem); line-height: 1.05 }
p { margin-top: 1rem; font-size: 1.08rem }
svg { display: block; width: 100%; height: max(10rem, 18.4vw) }
.sun { fill: var(--wheat); opacity: 0.3 }
.skyline { fill: var(--field-green) }
.crop { fill: color-mix(in oklab, var(--wheat) 80%, var(--background)) }
