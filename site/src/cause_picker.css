.cause-picker { display: contents }

/* The list scrolls by itself, so that a refusal under it stays in sight. */
.cause-picker :global([role=listbox]) { grid-auto-rows: max-content; max-height: 40dvh; overflow-y: auto }
.cause-picker :global([role=option]) { padding-block: 0.35rem }

.cause { display: grid; min-width: 0; overflow-wrap: anywhere; white-space: normal }
