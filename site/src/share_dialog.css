form :global(.causes) { max-height: 40dvh; overflow-y: auto }
.cause { display: grid; min-width: 0; overflow-wrap: anywhere; white-space: normal }
