.calendar { --gap: .4rem }
fieldset { display: grid; grid-template-columns: repeat(auto-fill, minmax(5.4rem, 1fr)); gap: .3rem }
.order { display: grid; grid-template-columns: 1fr 1fr; gap: .25rem }

.swatch {
  flex: 1;
  padding: .15rem .3rem;
  border-radius: 4px;
  background: var(--ribbon);
  color: var(--on-ribbon);
  box-shadow: inset 0 0 0 .5px var(--ribbon-edge);
  font-size: .85rem;
  white-space: nowrap;
}

.displaced { display: grid; gap: .2rem }
