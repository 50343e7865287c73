.picker { min-width: 0 }
.picker :global([role=combobox]) { width: 100% }
.picker :global([role=option]) { white-space: normal; overflow-wrap: anywhere }

/* The address wraps until all of it shows. The name can't leave its one line. */
.picked { display: grid; grid-template-columns: auto minmax(0, 1fr); gap: 0.1rem 0.6rem; margin: 0.4rem 0 0; scroll-margin-block: 5rem }
.picked > * { margin: 0; font-size: 0.9rem; font-weight: 400; color: var(--muted-foreground) }
.picked .address { font-weight: 650; color: var(--foreground); overflow-wrap: anywhere }
.picked .name { overflow: hidden; text-overflow: ellipsis; white-space: nowrap }
