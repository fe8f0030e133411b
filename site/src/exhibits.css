.exhibit {
  display: grid;
  grid-template-columns: minmax(0, 1fr);
  gap: 0.35rem;
  padding: 0.7rem 0.8rem;
  border: 1px solid var(--border);
  border-radius: var(--radius);
  background: var(--card);
  overflow-wrap: anywhere;
  break-inside: avoid;
}

.is-new { border-color: var(--attention) }
.row { --gap: 0.5rem }
p { margin: 0 }
.number { color: var(--muted-foreground); font-size: 0.8rem; font-weight: 600 }
.headline { font-weight: 550 }
.prose { color: var(--muted-foreground); font-size: 0.88rem }
.is-withdrawn .headline { color: var(--muted-foreground); text-decoration: line-through }
.elsewhere { display: block }
.broader, .elsewhere, .byline { color: var(--muted-foreground); font-size: 0.8rem }

.source { display: flex; align-items: center; gap: 0.35rem; font-size: 0.85rem }
.source span { overflow: hidden; text-overflow: ellipsis; white-space: nowrap }

.stance {
  --tone: var(--muted-foreground);
  color: var(--tone);
  background: color-mix(in srgb, var(--tone) 11%, transparent);
}

.in-favor { --tone: var(--confirmed) }
.against { --tone: var(--cleared) }

img {
  max-width: 100%;
  max-height: 16rem;
  border: 1px solid var(--border);
  border-radius: 4px;
  background: white;
}
