/* Unless it's positioned, its rows' words for screen readers escape it, and lengthen the page. */
.outline { position: relative; flex: 1 1 auto; min-height: 0; padding: 0.5rem }
.hint { margin: 0; padding: 0.5rem 1rem; font-size: 0.8rem }

.line { display: flex; align-items: center; gap: 0.5rem; min-width: 0; padding-block: 0.25rem }
.line > * { flex: none }
.line > .title { flex: 0 1 auto; overflow: hidden; text-overflow: ellipsis; white-space: nowrap }
.is-ruled_out > .title { color: var(--muted-foreground); text-decoration: line-through }
.is-moot > .title { color: var(--muted-foreground) }

.is-picked-out {
  border-radius: var(--radius);
  outline: 2px dashed var(--primary);
  outline-offset: -2px;
  padding-inline: 0.4rem;
  margin-inline: -0.4rem;
}
