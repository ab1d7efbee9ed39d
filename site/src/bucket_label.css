/* The label shrinks to fit a low bucket. bucket_control.stet sets --height and --sink. */
span {
  position: absolute;
  inset: 0;
  z-index: 100;
  display: grid;
  place-content: center;
  justify-items: center;
  padding-top: min(10%, 0.18 * var(--height));
}

span > * { pointer-events: auto }
b { font: 700 min(clamp(0.8rem, 1.8vw, 1.6rem), 0.41 * var(--height)) / 1.05 var(--font-heading) }

small {
  color: inherit;
  font-size: min(clamp(0.6rem, 1.05vw, 0.9rem), 0.32 * var(--height));
  font-variant-numeric: tabular-nums;
}

/* The pole stands on the rim, which is --sink above the button's top. */
.flag {
  --pole: calc(var(--rise) + 3px + var(--flags-below) * 1.65em);

  inset: auto calc(100% - 1px) calc(100% + var(--sink) + var(--pole)) auto;
  display: flex;
  gap: 0.3em;
  align-items: baseline;
  height: 1.5em;
  padding: 0 0.65em;
  border-radius: 0.3em 0 0 0.3em;
  background: var(--color);
  color: #0c131d;
  font-size: clamp(0.7rem, 1.05vw, 0.9rem);
  line-height: 1.5;
  text-shadow: none;
  pointer-events: auto;
  forced-color-adjust: none;
}

.flag::before {
  content: "";
  position: absolute;
  inset: 100% 0 auto auto;
  width: 2px;
  height: var(--pole);
  background: var(--color);
  pointer-events: none;
}

.flies-right { right: auto; left: calc(100% - 1px); border-radius: 0 0.3em 0.3em 0 }
.flies-right::before { left: 0 }
.flag b { font-size: 1.15em }
.flag small { font-size: 1em }
