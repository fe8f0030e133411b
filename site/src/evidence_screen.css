.details {
  display: -webkit-box;
  overflow: hidden;
  -webkit-box-orient: vertical;
  -webkit-line-clamp: 2;
}

@media (width >= 48rem) {
  main :global(td) { padding-block: 0.55rem }
}
