.sheet-fields { display: grid; grid-template-columns: repeat(auto-fill, minmax(7.5rem, 1fr)); gap: .75rem; align-items: end }
input { min-width: 0; width: 100% }
