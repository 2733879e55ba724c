section { --gap: 0.7rem; padding-top: 0.9rem; border-top: 1px solid var(--border) }
