button {
  position: absolute;
  translate: -50% -94%;
  container-type: size;
  min-height: 0;
  padding: 0;
  background: none;
  color: #fff;
  text-align: center;
  text-shadow: 0 1px 3px rgb(0 0 0 / 0.9), 0 0 8px rgb(0 0 0 / 0.5);
  line-height: 1.15;
  white-space: nowrap;
  cursor: grab;
  touch-action: none;
  pointer-events: none;
}

/* Only the bucket's tapered shape takes the pointer, since another may show beside its foot. */
button::before {
  content: "";
  position: absolute;
  inset: 0;
  clip-path: polygon(0 0, 100% 0, 87% 100%, 13% 100%);
  pointer-events: auto;
}

button:active { cursor: grabbing }

/* The label shrinks to fit a low bucket. */
span { display: grid; justify-items: center; padding-top: min(10%, 18cqh) }
b { font: 700 min(clamp(0.8rem, 1.8vw, 1.6rem), 41cqh) / 1.05 var(--font-heading) }
small { color: inherit; font-size: min(clamp(0.6rem, 1.05vw, 0.9rem), 32cqh); font-variant-numeric: tabular-nums }
