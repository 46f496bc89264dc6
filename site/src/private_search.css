/* A printout never has the search box, and one of a search has none of the toolbar. */
@media print {
  .guard :global(input[type=search]), .searched :global(.table-toolbar) { display: none }
}
