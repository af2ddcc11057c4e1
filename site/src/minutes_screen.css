.branch-minutes { max-width: 48rem }
.line { display: grid; flex: 1; grid-template-columns: minmax(0, 1fr); gap: 0.75rem; min-width: 0; padding-block: 0.5rem }
.line header { display: flex; align-items: center }
.line h2 { flex: 1; margin: 0; font-size: 1.05rem }
.folded { overflow-wrap: anywhere }
.line select { width: 100%; min-width: 0 }

.hands { display: grid; grid-template-columns: 2fr 1fr 1fr; align-items: start; gap: 0.75rem }
.hands :global(input) { width: 100%; min-width: 0 }

@media (width < 30rem) {
  .branch-minutes { padding: 0; border: 0; background: none; box-shadow: none }
  .hands { grid-template-columns: 1fr 1fr }
  .hands > label { grid-column: span 2 }
}
