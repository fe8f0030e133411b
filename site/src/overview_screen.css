.stack { --gap: 0.6rem }
h2 { font-size: 1.2rem }
.survivors { margin-block: -0.8rem -0.4rem }

.waiting {
  --gap: 0.2rem;
  padding: 0.7rem 0.9rem 0.4rem;
  border-radius: var(--radius);
  background: var(--attention-fill);
}

.waiting h3, .waiting small, .waiting :global(svg) { color: var(--attention) }
.waiting li { align-items: start }
.waiting li:hover { background: color-mix(in srgb, var(--attention) 10%, transparent) }
.waiting :global(svg) { flex: none; margin-top: 0.15rem }
.waiting small { display: block }
