.numbers { display: flex; flex-wrap: wrap; gap: 0.25em; font: 600 1em ui-monospace, Menlo, Consolas, monospace }
.numbers span { padding: 0.15em 0.2em 0.15em 0.45em; border-radius: 0.35em; background: var(--bronze-soft); letter-spacing: 0.25em }
