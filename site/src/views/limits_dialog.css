.numbers { display: grid; grid-template-columns: 1fr 1fr; align-items: end; gap: 0.75rem 1rem }
.numbers input { width: 100% }
.positions { display: grid; grid-template-columns: repeat(auto-fill, minmax(8rem, 1fr)); gap: 0.5rem; width: 100% }
