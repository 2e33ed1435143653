.branch-fields { display: grid; grid-template-columns: 1fr 5.5rem auto; align-items: end; gap: 0.5rem }
input { width: 100%; min-width: 0 }
