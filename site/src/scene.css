.scene { position: relative; overflow: hidden; user-select: none; -webkit-user-select: none }
canvas { position: absolute; inset: 0; width: 100%; height: 100% }
.buckets { isolation: isolate }

/* It's between the front ropes, and above any bucket's flag. */
.notice { position: absolute; bottom: 43%; left: 50%; translate: -50%; width: max-content; pointer-events: none }

.notice p {
  margin: 0;
  padding: 0.2rem 0.8rem;
  border-radius: 1rem;
  background: #131f33;
  color: #fff1d0;
  font-size: clamp(0.78rem, 2.4vw, 1rem);
}
