.meeting { flex-wrap: wrap }

/* A list cuts off its small print, where a long name would hide its signer's role. */
.meeting small { white-space: normal }
.terms-changes { flex: 1 0 100%; overflow-wrap: anywhere }
.terms-changes h3 { margin-block: 0.5rem 0.25rem; font-size: 1rem }
.terms-changes ol { display: grid; gap: 0.4rem; margin: 0 }
.terms-changes .hint { margin-top: 0 }
