.help { width: 44rem; max-width: calc(100vw - 2rem) }
h2, h3 { font-family: var(--font-heading) }
h2 { font-size: 1.4rem; outline: none }
h3 { font-size: 1.05rem }
dl { display: grid; grid-template-columns: max-content 1fr; gap: 0.45rem 1.25rem }
dt { font: inherit; font-weight: 600; color: inherit }
dt, dd { margin: 0 }
