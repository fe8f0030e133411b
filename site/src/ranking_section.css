section > p { margin: 0.15rem 0 0.4rem; font-size: 0.85rem }

.place {
  flex: none;
  align-self: start;
  width: 1.1rem;
  color: var(--muted-foreground);
  font-weight: 600;
  text-align: center;
}

.cause { flex: 1; min-width: 0 }

.reach { display: flex; align-items: center; gap: 0.6rem }
.reach small { flex: none; min-width: 4.2rem; color: var(--muted-foreground) }

.track {
  flex: 1;
  height: 0.35rem;
  border-radius: 0.2rem;
  background: color-mix(in srgb, var(--open) 12%, transparent);
}

.track span {
  display: block;
  min-width: 3px;
  height: 100%;
  border-radius: inherit;
  background: var(--open);
}

/* This sits above the link that covers its row. */
.suppose { position: relative; z-index: 1; flex: none }
.suppose :global(button) { color: var(--supposed) }
