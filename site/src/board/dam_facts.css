.flag { display: flex; align-items: center; gap: .3rem; font-weight: 550; color: var(--destructive) }
