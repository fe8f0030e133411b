.details {
  display: -webkit-box;
  overflow: hidden;
  -webkit-box-orient: vertical;
  -webkit-line-clamp: 2;
}

.stances { display: inline-flex; flex-wrap: wrap; gap: 0.25rem }

/* A filter's choice wraps, since its end may be all that tells two branches apart. */
main :global([popover] label) { overflow-wrap: anywhere }

@media (width >= 48rem) {
  main :global(td) { padding-block: 0.55rem }
}
