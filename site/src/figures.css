section { align-self: start }

h2 {
  margin: 0.2rem 0 0.5rem;
  color: var(--quiet);
  font: 600 0.68rem var(--font-sans);
  letter-spacing: 0.07em;
  text-transform: uppercase;
}

dl { display: block; margin: 0 }
dl div { display: flex; justify-content: space-between; gap: 1rem }
dt { color: #e6edf5; font-size: inherit; font-weight: 400 }
dd { margin: 0; font-variant-numeric: tabular-nums }

.drumming div {
  margin-top: 0.5rem;
  padding-bottom: 5px;
  background-image: linear-gradient(currentcolor 0 0), linear-gradient(var(--track) 0 0);
  background-position: left bottom;
  background-repeat: no-repeat;
  transition: background-size 0.2s linear;
}

/* A high-contrast theme would remove the bars, so they take its colors themselves. */
@media (forced-colors: active) {
  .drumming div { --track: color-mix(in srgb, CanvasText 25%, Canvas); color: CanvasText; forced-color-adjust: none }
}

.drumming dt { color: inherit }
.ledger div { padding-block: 0.1rem }
.ledger .total { margin-top: 0.2rem; padding-top: 0.3rem; border-top: 1px solid #3b4a5d }
.total dt, .total dd { color: #fff1d0; font-weight: 600 }
