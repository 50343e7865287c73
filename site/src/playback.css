.transport { display: flex; flex-wrap: wrap; align-items: center; gap: 0.6rem 0.9rem }
.transport > :global(button) { width: 5.5rem }
.tempo { flex: 1; display: flex; align-items: center; justify-content: end; gap: 0.5rem; min-width: 9rem; color: var(--muted-foreground) }
.tempo input { flex: 1; min-width: 0; max-width: 12rem }
@media (max-width: 32rem) {
  .segmented { order: 1; display: flex; width: 100% }
  .segmented button { flex: 1 }
}
