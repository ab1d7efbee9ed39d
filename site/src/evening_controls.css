.evening { display: flex; flex-wrap: wrap; gap: 0.4rem 2.5rem; grid-column: 1 / -1 }
label { display: flex; gap: 0.6rem; align-items: center; min-height: 2rem; font: inherit }

/* The rest of a wide panel is one row, and this goes below it. */
@media (width > 66rem) { .evening { order: 1 } }
