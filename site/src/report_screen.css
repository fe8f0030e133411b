hgroup { flex: 1 1 20rem }
h2 { font-size: 1.5rem }
h2, h4 { overflow-wrap: anywhere }
.conclusion { --gap: 0.5rem; border-color: var(--primary) }

.picture { overflow-x: auto; break-inside: avoid }
.picture > :global(svg) { width: 100%; min-width: 40rem; height: auto }

.branch { display: grid; gap: 0.55rem; margin-top: 0.6rem }
.branch > :global(*) { margin-block: 0 }
.branch .row { --gap: 0.3rem 0.6rem; break-after: avoid }
.branch h4 { font-size: 0.95rem }
.is-top { padding-top: 1.25rem; border-top: 1px solid var(--border) }
.is-top h4 { font-size: 1.1rem }

@media print {
  .buttons { display: none }
}
