.stack { --gap: 0.6rem }

.ruling {
  display: grid;
  gap: 0.15rem;
  margin: 0;
  padding: 0.1rem 0 0.1rem 0.8rem;
  border-inline-start: 3px solid var(--tone);
  color: inherit;
}

.ruling b { color: var(--tone) }
.ruling p { margin: 0 }
.changed-notes { color: var(--foreground); font-style: italic }

summary { color: var(--muted-foreground); font-size: 0.85rem }
