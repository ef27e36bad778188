h3 { margin: 0; padding-top: 1rem; border-top: 1px solid var(--border) }
p { margin: 0 }
