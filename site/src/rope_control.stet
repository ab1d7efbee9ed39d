import ./picture/props { post_of }
import ./rules/ropes { Corner }
import ./state

// The loose end of a rope. It's the browser's own slider, standing on end below the pulley.
pub view RopeControl(corner: Corner) {
  <input
    type="range"
    min="0"
    max="100"
    aria-label="{corner.label} rope"
    aria-valuetext="{state.shelter.ropes.tightness(corner)}% tight"
    data-tip="Pull down to tighten the rope"
    style.left="{100.0 * post_of(corner).x}%"
    style.top="{100.0 * post_of(corner).top}%"
    value={state.shelter.ropes.tightness(corner)}
    on.input={state.haul(corner, value)}
  />
}
