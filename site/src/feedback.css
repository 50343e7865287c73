/* A link to the comments has to stop short of the header. */
.feedback { scroll-margin-top: 4.5rem }
.feedback :is(h2, h3, p) { margin: 0 }
.hand-in { --gap: 0.6rem }
.hand-in + .hand-in { padding-top: 1rem; border-top: 1px solid var(--border) }
.comment { display: flex; justify-content: space-between; gap: 0.5rem; padding: 0.6rem 0.8rem; border-inline-start: 3px solid var(--bronze); border-radius: 0 8px 8px 0; background: var(--paper) }
.comment > div { min-width: 0 }
form { max-width: none; gap: 0.6rem }
textarea { width: 100% }
select { width: auto }
