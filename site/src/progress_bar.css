.progress { display: grid; gap: 0.45rem }
.bar { display: flex; gap: 2px; height: 0.5rem; overflow: hidden; border-radius: 0.25rem }
.bar:empty { background: var(--muted) }
.bar span, .legend li::before { background: var(--tone) }
.bar .is-ruled_out, .legend .is-ruled_out::before { opacity: 0.55 }
.bar .is-moot, .legend .is-moot::before { opacity: 0.25 }

.legend {
  display: flex;
  flex-wrap: wrap;
  gap: 0.1rem 0.8rem;
  margin: 0;
  padding: 0;
  list-style: none;
  font-size: 0.8rem;
}

.legend li {
  display: flex;
  align-items: center;
  gap: 0.3rem;
  margin: 0;
  color: var(--muted-foreground);
}

.legend li::before { content: ""; width: 0.5rem; height: 0.5rem; border-radius: 50% }
