.report { --gap: .7rem }
label { max-width: 22rem }
.covered { --gap: .3rem }
.strong { font-weight: 700 }

@media print {
  .screen-only { display: none }

  /* Twenty fields and a year of ribbons then fit on one sheet. */
  .report :global(td) { height: auto; padding-block: .15rem }
  .covered { zoom: .7 }
}
