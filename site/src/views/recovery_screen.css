.report { --gap: .7rem }
label { max-width: 22rem }
.covered { --gap: .3rem }
.strong { font-weight: 700 }

@media print {
  .screen-only { display: none }
}
