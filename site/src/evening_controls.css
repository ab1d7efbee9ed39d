.evening { display: flex; flex-wrap: wrap; gap: 0.4rem 2.5rem; grid-column: 1 / -1 }
label { display: flex; gap: 0.6rem; align-items: center; min-height: 2rem; font: inherit }
.ending { display: flex; gap: 0.6rem; align-items: center; white-space: nowrap }
select { width: auto }
[role="timer"] { color: #fff1d0; font-weight: 600; font-variant-numeric: tabular-nums }

/* The rest of a wide panel is one row, and this goes below it. */
@media (width > 66rem) { .evening { order: 1 } }
