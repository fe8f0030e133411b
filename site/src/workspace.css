.two-panes { flex: 1 1 0; min-height: 24rem }

.stacked-tree { height: 60dvh; border-bottom: 1px solid var(--border) }

.details {
  display: flex;
  flex-direction: column;
  gap: 1.4rem;
  padding: 1.1rem 1.25rem 2rem;
  background: var(--card);
  overflow-wrap: anywhere;
}

.two-panes .details { height: 100%; overflow-y: auto }
