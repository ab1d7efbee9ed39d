.panel {
  display: grid;
  grid-template-columns: 1.25fr 1.1fr 1fr 0.95fr;
  gap: 1.5rem clamp(1.5rem, 3vw, 4rem);
  align-items: center;
  padding: 1rem max(1.5rem, 50vw - 46rem);
  border-top: 1px solid #2a3747;
  background: #101823;
  color: #e6edf5;
  font-size: 0.875rem;
}

@media (width > 66rem) { .panel { row-gap: 0.5rem } }
@media (max-width: 66rem) { .panel { grid-template-columns: 1fr 1fr } }
@media (max-width: 38rem) { .panel { grid-template-columns: 1fr } }

header { display: grid; gap: 0.25rem }
h1 { margin: 0; color: #fff1d0; font-size: 1.55rem; font-weight: 500; line-height: 1.1 }
p { margin: 0; color: var(--quiet); font-size: 0.8rem; line-height: 1.35 }

.switch { display: flex; gap: 0.9rem; align-items: center; margin-top: 0.2rem }
.switch button { flex: none; width: 6.8rem }

/* A low window shows only the top of the panel, so Listen goes there. */
@media (max-height: 32rem) {
  .panel { padding-top: 0.5rem }
  header { align-self: start }
  .switch { order: -1; margin: 0 0 0.8rem }
}

.level { flex: 1; height: 6px; overflow: hidden; border-radius: 3px; background: var(--track) }
.level div { height: 100%; background: #7fd0a4 }

@media (forced-colors: active) {
  .level { outline: 1px solid }
  .level div { background: CanvasText }
}

.sliders { display: grid; gap: 0.4rem }
.slider { display: grid; grid-template-columns: 3.4rem 1fr 4.3rem; gap: 0.6rem; align-items: center }
.slider input { width: 100%; min-width: 0 }
.slider span { color: var(--quiet) }
