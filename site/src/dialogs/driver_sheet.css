.crossing td { font-weight: 600; white-space: normal; }

@media screen {
  .driver-sheet { width: 58rem; }
  .directions { max-height: 55vh; }
}

@media print {
  footer { display: none; }
  .directions :global(:is(th, td)) { padding-inline: 0.4rem; }
}
