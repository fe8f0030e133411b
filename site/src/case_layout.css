.case {
  display: flex;
  flex-direction: column;
  min-width: 0;
  min-height: calc(100dvh - var(--look-bars));
}

.case > header {
  display: flex;
  flex-wrap: wrap;
  align-items: end;
  justify-content: space-between;
  gap: 0 2rem;
  padding: 0.75rem 1.25rem 0;
  border-bottom: 1px solid var(--border);
  background: var(--card);
}

.back { align-self: center; margin: 0 -1.5rem 0.65rem -0.5rem }
hgroup { flex: 1 1 20rem; min-width: 0; padding-bottom: 0.65rem }
h1 { font-size: 1.25rem; line-height: 1.3; overflow-wrap: anywhere }
hgroup p { margin: 0; font-size: 0.85rem }

nav { display: flex; gap: 1.25rem; max-width: 100%; overflow-x: auto }

nav a {
  display: flex;
  align-items: center;
  gap: 0.4rem;
  padding: 0.65rem 0.1rem;
  border-bottom: 2px solid transparent;
  color: var(--muted-foreground);
  font-weight: 500;
  text-decoration: none;
}

nav button { align-self: center }
nav a:hover { color: var(--foreground) }
nav a[aria-current] { border-color: var(--primary); color: var(--foreground) }

/* A name wraps, since its end may be all that tells two branches apart. */
.search :global([role=listbox]) { grid-auto-rows: max-content }
.search :global([role=option]) { padding-block: 0.3rem; overflow-wrap: anywhere; white-space: normal }

@media (width < 34rem) {
  nav { flex: 1 1 100%; justify-content: space-between; gap: 0.75rem }
  nav a :global(svg) { display: none }
}

@media print {
  .case > header { display: none }
}
