.diagram { flex: 1; min-height: 0 }

.edge { fill: none; stroke: var(--open); stroke-width: 1.75 }
.edge.is-closed { stroke: var(--input); stroke-width: 1.25; stroke-dasharray: 3 4 }

.gate.is-closed { --tone: var(--muted-foreground) }
.gate rect { fill: var(--card); stroke: var(--tone); stroke-width: 1.25 }

.gate text {
  fill: var(--tone);
  font-size: 10.5px;
  font-weight: 700;
  letter-spacing: 0.04em;
  text-anchor: middle;
}

.gate.needs_all:not(.is-closed) rect { fill: var(--tone) }
.gate.needs_all:not(.is-closed) text { fill: var(--card) }

/* Sizes are in pixels, since the layout gives each box a fixed one and the picture is zoomed whole. */
.box {
  display: flex;
  flex-direction: column;
  justify-content: space-between;
  height: 64px;
  margin: 4px;
  padding: 6px 9px 5px;
  border: 1.5px solid color-mix(in srgb, var(--tone) 65%, transparent);
  border-radius: 8px;
  background: var(--card);
  color: var(--foreground);
  text-decoration: none;
}

.box:hover { border-color: var(--tone) }
.box.is-confirmed:not(.is-closed) { background: color-mix(in srgb, var(--tone) 8%, var(--card)) }

.box.is-closed {
  border: 1px dashed var(--input);
  background: var(--background);
  color: var(--muted-foreground);
}

.box.is-fault { border-width: 2px; border-color: var(--foreground) }
.box.is-marked { border: 1.5px solid var(--attention); background: var(--attention-fill) }

.box.would-close, .box.is-supposed {
  border: 2px solid var(--supposed);
  background: color-mix(in srgb, var(--supposed) 12%, var(--card));
}

.box[aria-current] { outline: 3px solid var(--primary); outline-offset: 0 }
.box.is-picked-out { outline: 3px dashed var(--primary); outline-offset: 0 }

.name { display: flex; align-items: start; justify-content: space-between; gap: 4px }
.name > :global(.shared) { flex: none; gap: 3px; padding: 0 5px; font-size: 11px; line-height: 17px }
.name :global(svg) { width: 11px; height: 11px }

.title {
  display: -webkit-box;
  overflow: hidden;
  font-size: 14px;
  font-weight: 550;
  line-height: 17px;
  overflow-wrap: anywhere;
  -webkit-box-orient: vertical;
  -webkit-line-clamp: 2;
}

.is-closed .title { font-weight: 400 }
.is-ruled_out:not(.is-fault) > .name > .title { text-decoration: line-through }

.facts {
  display: flex;
  align-items: center;
  gap: 4px;
  font-size: 12px;
  line-height: 14px;
  white-space: nowrap;
}

/* That status is too long to share a line, so the title gives one up. */
.matters-elsewhere .title { -webkit-line-clamp: 1 }
.matters-elsewhere .facts { flex-wrap: wrap; row-gap: 0 }

.facts :global(svg) { width: 12px; height: 12px }
.state { color: var(--tone); font-weight: 600 }

.aside {
  display: flex;
  align-items: center;
  gap: 3px;
  margin-inline-start: auto;
  color: var(--muted-foreground);
}

.flag { color: var(--attention); font-weight: 600 }
