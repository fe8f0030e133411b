.timeline { padding: 0; list-style: none }

.timeline li {
  position: relative;
  display: grid;
  grid-template-columns: 1.9rem minmax(0, 1fr) auto;
  gap: 0 0.8rem;
  margin: 0;
  padding-bottom: 1rem;
}

.timeline li:not(:last-child)::before {
  content: "";
  position: absolute;
  inset: 1.9rem auto 0 0.95rem;
  border-left: 1px solid var(--border);
}

.dot {
  display: grid;
  place-items: center;
  height: 1.9rem;
  border-radius: 50%;
  background: var(--muted);
  color: var(--muted-foreground);
}

.ruling .dot { background: var(--primary); color: var(--primary-foreground) }

p { margin: 0; overflow-wrap: anywhere }
.deed, small { padding-top: 0.25rem }
.deed a { color: inherit; text-decoration: none }
.deed a:hover { text-decoration: underline }
.effect { color: var(--open); font-weight: 550 }

@media (width < 40rem) {
  small { grid-column: 2; padding-top: 0 }
}
