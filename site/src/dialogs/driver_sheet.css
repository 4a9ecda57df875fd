@media screen {
  .driver-sheet { width: 48rem; }
  .directions { max-height: 55vh; }
}

@media print {
  footer { display: none; }
}
