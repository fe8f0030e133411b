.tree-pane { display: flex; flex-direction: column; height: 100%; background: var(--background) }
.picture { display: flex; flex: 1; flex-direction: column; min-height: 0; margin: 0; padding: 0 }

.toolbar {
  display: flex;
  flex-wrap: wrap;
  align-items: center;
  gap: 0 1rem;
  padding: 0 1.25rem;
  border-bottom: 1px solid var(--border);
  font-size: 0.88rem;
}

.toolbar :global([role="tablist"]) { border: 0; box-shadow: none }
.toolbar .end { margin-inline-start: auto }

.key { margin: 0; font-size: 0.78rem }
.key b { margin-inline-start: 0.9rem; color: var(--open); font-size: 0.7rem }

@media (width < 860px) {
  .picture { flex: none; max-height: 60dvh }
  .picture:has(:global(.diagram)) { height: 60dvh }

  /* The outline makes room for a branch's details. The diagram's size stays, and so its zoom does. */
  .has-selection .picture:not(:has(:global(.diagram))) { max-height: 30dvh }
}
