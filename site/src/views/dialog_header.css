header { display: flex; flex-wrap: nowrap; align-items: center; justify-content: space-between; margin: 0 }
h2 { margin: 0; font-size: 1.6rem; font-weight: 400 }
