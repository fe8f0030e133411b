.trail {
  display: flex;
  flex-wrap: wrap;
  gap: 0.15rem 0.4rem;
  margin-bottom: -0.5rem;
  font-size: 0.82rem;
}

.trail a {
  display: inline-flex;
  align-items: center;
  gap: 0.3rem;
  color: var(--muted-foreground);
  text-decoration: none;
}

.trail a:hover { color: var(--foreground) }
.trail a + a::before { content: "/"; opacity: 0.5 }

.stack { --gap: 0.6rem }
h2 { font-size: 1.2rem; line-height: 1.3 }

.places li:has([aria-current]) { background: var(--muted); font-weight: 600 }
