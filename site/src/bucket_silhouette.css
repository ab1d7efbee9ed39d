/* It's drawn from the middle of the bucket's foot. bucket_control.stet sets --sink. */
svg {
  position: absolute;
  left: 50%;
  top: calc(100% - var(--sink));
  width: 1px;
  height: 1px;
  overflow: visible;
  opacity: 0;
}

g { stroke: black; pointer-events: all }
