/* All seven columns have to fit a sheet of paper, with no number or date broken. */
@media print {
  .documents :global(:is(col, th, td)) { width: auto !important; min-width: 0; font-size: .75rem }
  .documents :global(thead :is(th, th *)) { white-space: normal; overflow-wrap: normal }
  .documents :global(tbody tr > :not(.wrap)) { white-space: nowrap }
  .documents :global(tbody .wrap) { min-width: 6.5rem }
}
