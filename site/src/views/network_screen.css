.screen { display: grid; grid-template-columns: minmax(0, 1fr) 26rem; align-items: start; gap: 1rem }
.screen > .card { padding: 0 }
