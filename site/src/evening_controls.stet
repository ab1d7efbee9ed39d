// The controls that let the page play by itself.
import ./state

pub view EveningControls() {
  <div class="evening">
    <Switch
      label="Passing showers"
      is_on={state.evening.showers.is_on}
      on.flip={state.switch_showers(value)}
    />
    <Switch
      label="Buckets tip when full"
      is_on={state.evening.tipper.is_on}
      on.flip={state.switch_tipping(value)}
    />
  </div>
}

view Switch(label: Str, is_on: Bool, on.flip: Bool) {
  <label>
    <input type="checkbox" role="switch" checked={is_on} on.change={on.flip(checked)}/>
    {label}
  </label>
}
