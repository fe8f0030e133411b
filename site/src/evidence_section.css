.stack { --gap: 0.6rem }
.exhibits:empty { display: none }
.buttons { --gap: 0.2rem 1rem }

/* The list scrolls by itself, so that the rest of the form stays in sight. */
.branches { max-height: 25dvh; margin-block: 0.35rem 0; overflow-y: auto; overflow-wrap: anywhere }
