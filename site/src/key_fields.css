fieldset { display: grid; gap: 0.4rem; min-width: 0; margin: 0; padding: 0; border: 0 }
legend { margin-bottom: 0.4rem; padding: 0; color: var(--side, inherit) }
.alert { margin: 0 }
.notes { display: grid; grid-template-columns: repeat(7, minmax(0, 1fr)); gap: 0.3rem }
.notes label {
  display: flex; flex-direction: column-reverse; align-items: center; gap: 0.2rem; margin: 0; padding: 0.35rem 0 0.5rem;
  border: 1px solid var(--border); border-radius: 6px; font-weight: 650;
}
.notes label:has(:checked) { border-color: var(--side); background: color-mix(in srgb, var(--side) 12%, transparent) }
.notes input { margin: 0; accent-color: var(--side) }
