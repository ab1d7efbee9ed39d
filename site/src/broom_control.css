.reach { position: absolute; inset: 0; touch-action: none; outline-offset: -3px }

.caption, .keys {
  position: absolute;
  left: 50%;
  translate: -50%;
  width: max-content;
  max-width: 94%;
  margin: 0;
  padding: 0.2rem 0.8rem;
  border-radius: 1rem;
  background: rgb(19 31 51 / 0.8);
  color: #e6edf5;
  font-size: clamp(0.78rem, 2.4vw, 1rem);
  font-variant-numeric: tabular-nums;
  pointer-events: none;
}

.caption { top: 1.5% }
.keys { bottom: 1.5%; z-index: 1; opacity: 0 }
.reach:focus-visible + .keys { opacity: 1 }
