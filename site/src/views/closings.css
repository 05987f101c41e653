.closings { --gap: .7rem; outline: none }
.buttons { display: inline-flex; gap: .4rem }

@media print {
  .closings { display: none }
}
