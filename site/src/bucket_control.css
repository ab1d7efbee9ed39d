/* A press goes to a label first, then to the nearest silhouette, and last to a near miss. Those are
   stacked across all the buckets, so a button mustn't have a z-index or a transform of its own. */
button {
  position: absolute;
  min-height: 0;
  padding: 0;
  border: 0;
  background: none;
  color: #fff;
  text-align: center;
  text-shadow: 0 1px 3px rgb(0 0 0 / 0.9), 0 0 8px rgb(0 0 0 / 0.5);
  line-height: 1.15;
  white-space: nowrap;
  cursor: grab;
  touch-action: none;
  pointer-events: none;
}

/* A near miss is a press where the bucket stands, even while it's tipped away from there. */
button::before {
  content: "";
  position: absolute;
  inset: -15% 0 0;
  clip-path: polygon(0 0, 100% 0, 87% 100%, 13% 100%);
  pointer-events: auto;
}

button:active { cursor: grabbing }
