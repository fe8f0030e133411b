.welcome {
  display: grid;
  grid-template-columns: repeat(auto-fit, minmax(min(100%, 26rem), 1fr));
  min-height: 100dvh;
}

.entry { display: grid; align-items: center; padding: 2rem 1rem }

.pitch {
  display: flex;
  flex-direction: column;
  justify-content: center;
  gap: 1rem;
  padding: clamp(1.5rem, 7vw, 6rem);
  background: radial-gradient(circle at 20% 15%, #22307a, var(--night) 65%);
  color: white;
}

.pitch > :global(svg):first-child { width: 2.5rem; height: 2.5rem; color: #9db1ff }
h1 { font-size: clamp(1.7rem, 3.2vw, 2.6rem) }
p { max-width: 28rem; margin: 0; color: #c3ccf0; font-size: 1.1rem }

.sketch { max-width: 28rem; margin-top: 1.5rem; stroke-width: 1.75 }
.sketch path { fill: none }
.sketch circle { fill: var(--night) }
.sketch :is(path, circle).live { stroke: #9db1ff }
.sketch .fallen { stroke: #6671a0; stroke-dasharray: 3 4 }
.sketch text { fill: #98a2cc; font-size: 12px }
.sketch text.live { fill: white }

@media (width < 52rem) {
  .sketch { display: none }
}
