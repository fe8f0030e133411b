form :global(.causes) { max-height: 40dvh; overflow-y: auto }
.cause { display: grid; min-width: 0; padding-block: 0.25rem; overflow-wrap: anywhere; white-space: normal }
