.what-if {
  display: flex;
  flex-wrap: wrap;
  align-items: center;
  gap: 0.4rem 0.6rem;
  padding: 0.45rem 1.25rem;
  border-bottom: 1px solid var(--supposed);
  background: color-mix(in srgb, var(--supposed) 11%, var(--card));
  color: var(--supposed);
  font-size: 0.88rem;
}

p { flex: 0 1 auto; margin: 0 }
button.small { max-width: min(100%, 22rem); background: var(--card) }
button span { overflow: hidden; text-overflow: ellipsis; white-space: nowrap }
.link { margin-inline-start: auto; color: inherit }
