.two-panes { flex: 1 1 0; min-height: 24rem }

.tree-pane { display: flex; flex-direction: column; height: 26rem; background: var(--background) }
.two-panes .tree-pane { height: 100% }

.details {
  display: flex;
  flex-direction: column;
  gap: 1.4rem;
  padding: 1.1rem 1.25rem 2rem;
  background: var(--card);
  overflow-wrap: anywhere;
}

.two-panes .details { height: 100%; overflow-y: auto }
