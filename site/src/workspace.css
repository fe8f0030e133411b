.workspace { display: flex; flex: 1 1 0; min-height: 24rem }
.tree-side { flex: 1; min-width: 18rem }

.divider {
  position: relative;
  z-index: 1;
  flex: none;
  width: 1px;
  background: var(--border);
  cursor: col-resize;
}

.divider::after { content: ""; position: absolute; inset: 0 -4px }
.divider:hover, .divider.dragging { background: var(--primary) }

.details {
  display: flex;
  flex-direction: column;
  gap: 1.4rem;
  padding: 1.1rem 1.25rem 2rem;
  overflow-y: auto;
  background: var(--card);
  overflow-wrap: anywhere;
}

@media (width < 860px) {
  .workspace { flex: 1; flex-direction: column }
  .tree-side { flex: none; border-bottom: 1px solid var(--border) }
  .divider { display: none }
  .details { flex: 1; min-width: 100%; max-width: 100%; overflow-y: visible }
}
