input {
  --rope: repeating-linear-gradient(150deg, #e2c998 0 4px, #9a7d4e 4px 6px) center / 3px 100% no-repeat;
  --grip: linear-gradient(90deg, #9c3a26, #ee8757 40%, #8a2f20);

  position: absolute;
  translate: -50% 5px;
  width: min(44px, 9vw);
  height: 27%;
  min-height: 0;
  margin: 0;
  padding: 0;
  appearance: none;
  writing-mode: vertical-lr;
  background: var(--rope);
  cursor: ns-resize;
  touch-action: none;

  /* It's part of the picture, which keeps its colors in a high-contrast theme. */
  forced-color-adjust: none;
}

input::-webkit-slider-runnable-track { width: 18px; height: auto; background: none }
input::-moz-range-track { background: none }

input::-webkit-slider-thumb {
  appearance: none;
  width: 18px;
  height: 38px;
  margin: 0;
  border: 0;
  border-radius: 9px;
  background: var(--grip);
  box-shadow: 0 2px 6px rgb(0 0 0 / 0.5);
}

input::-moz-range-thumb { width: 18px; height: 38px; border: 0; border-radius: 9px; background: var(--grip) }
input:hover { filter: brightness(1.2) }
