.cards {
  display: grid;
  grid-template-columns: repeat(auto-fill, minmax(min(100%, 24rem), 1fr));
  gap: 1rem;
  padding: 0;
  list-style: none;
}

.cards > li { position: relative; margin: 0 }
.cards > li:hover { border-color: var(--primary) }
.cards h2 { font-size: 1.05rem; line-height: 1.35; overflow-wrap: anywhere }
.cards h2 a { color: inherit; text-decoration: none }
.cards h2 a::after { content: ""; position: absolute; inset: 0 }
.cards hgroup { flex: 1 }
.cards hgroup p { font-size: 0.85rem }
