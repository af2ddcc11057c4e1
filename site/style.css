@import "stet/look";

@palette { color: #2f5d3a; gray: warm }

:root {
  --font-heading: Charter, "Bitstream Charter", "Sitka Text", Cambria, Georgia, serif;
  --font-size: 15px;
  --wheat: light-dark(#c8901a, #e0ac45);
  --field-green: light-dark(#3a7548, #7dbb8a);
}

hgroup p, p.alert, p.empty { max-width: none }
.me {
  display: flex;
  align-items: center;
  gap: 0.5rem;
  color: inherit;
  text-decoration: none;
  line-height: 1.2;
}
.me small { display: block; color: var(--muted-foreground) }
.hint { display: block; margin-top: 0.25rem; color: var(--muted-foreground) }
.short-form { max-width: 32rem }

/* The bar has to fit on a tablet too. */
.brand { white-space: nowrap }
.who, .who small { max-width: 14rem; overflow: hidden; text-overflow: ellipsis }

@media (width < 72rem) {
  .who { display: none }
}

@media (48rem <= width < 60rem) {
  .shell > header > nav svg { display: none }
}

@media print {
  .shell > header { display: none }
}

.stats { grid-template-columns: repeat(auto-fit, minmax(8rem, 1fr)) }

.with-aside {
  display: grid;
  grid-template-columns: minmax(0, 1fr);
  align-items: start;
  gap: 1.5rem 2rem;
}

@media screen and (width >= 56rem) {
  .with-aside { grid-template-columns: minmax(0, 5fr) minmax(0, 3fr) }
}

/* A draft whose form isn't there is quoted. Under one branch's form, that would be another's. */
.formless-drafts:empty, main:has(.branch-draft) > .formless-drafts { display: none }

/* This marks the wording that a branch counts toward. */
.ours {
  display: inline-block; padding: 0 0.5rem; border-radius: 1rem;
  background: var(--foreground); color: var(--background); font-size: 0.72rem; line-height: 1.1rem;
}

/* A wording is set as it would be in the minutes. */
.motion { font: 1.15rem/1.6 var(--font-heading); overflow-wrap: anywhere }
.motion p { margin: 0 }
.motion p + p { margin-top: 0.75em }
.check-code { white-space: nowrap }
textarea.motion { min-height: 11rem }
.wording-heading { display: flex; align-items: start; gap: 0.75rem }
.wording-heading hgroup { flex: 1; min-width: 0 }

/* The agenda and a branch's paper are made to be printed. */
.paper { padding: clamp(1.25rem, 4vw, 2.75rem) }
.paper hgroup {
  padding-bottom: 1.25rem;
  border-bottom: 3px double var(--wheat);
  text-align: center;
}
.paper h2 { font: 700 1.6rem/1.25 var(--font-heading) }

@media print {
  .screen-only { display: none }
  .paper { padding: 0; border: 0; background: none; box-shadow: none }
}

dialog.roomy { width: min(40rem, 100vw - 2rem); max-width: none }
.quoted {
  max-height: 35dvh;
  overflow-y: auto;
  padding: 0.75rem 1rem;
  border-radius: var(--radius);
  background: var(--muted);
}
.quoted .motion { font-size: 1.05rem; line-height: 1.45 }
.show-of-hands { display: grid; grid-template-columns: minmax(9rem, 2fr) 1fr 1fr; gap: 0.75rem }
.show-of-hands input { width: 100%; min-width: 0 }

.sign-in { width: 100%; max-width: 24rem; margin-inline: auto }
.signed-out { visibility: hidden }
.sign-in-again { width: 26rem; border: 0; background: none; box-shadow: none }
.sign-in-again[open] { display: grid; gap: 1rem }
.sign-in-again > .row { order: -1 }
.sign-in-again::backdrop { background: var(--background) }
