b { color: var(--side, var(--foreground)); font-weight: 600 }
