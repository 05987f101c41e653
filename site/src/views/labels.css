.tag { display: inline-block; flex: none; filter: drop-shadow(0 0 .6px var(--ribbon-edge)) drop-shadow(0 0 .3px var(--ribbon-edge)) }

.tag > span {
  display: block;
  min-width: 8em;
  padding: .15em 1.1em .15em .55em;
  border-radius: 3px 0 0 3px;
  background: var(--ribbon);
  color: var(--on-ribbon);
  font: 600 .85rem/1.4 var(--font-sans);
  text-align: start;
  white-space: nowrap;
  clip-path: polygon(0 0, 100% 0, calc(100% - .55em) 50%, 100% 100%, 0 100%);
  print-color-adjust: exact;
}

small { display: inline; color: inherit; font-size: .88em; font-weight: 400 }
