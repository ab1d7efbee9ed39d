// The controls that let the page play by itself.
import ./rules/countdown { Length }
import ./state

pub view EveningControls() {
  <div class="evening">
    <Switch
      label="Passing showers"
      is_on={state.evening.showers.is_on}
      on.flip={state.switch_showers(value)}
    />
    <Switch
      label="Buckets tip when full"
      is_on={state.evening.tipper.is_on}
      on.flip={state.switch_tipping(value)}
    />
    <RainEnd/>
  </div>
}

view Switch(label: Str, is_on: Bool, on.flip: Bool) {
  <label>
    <input type="checkbox" role="switch" checked={is_on} on.change={on.flip(checked)}/>
    {label}
  </label>
}

view RainEnd() {
  live countdown = state.evening.countdown

  <div class="ending">
    <label>
      "Rain ends in"
      <select value={@countdown.length} on.change={state.end_rain_in(value)}>
        for length in Length.all { <option value={length.name}>{length.label}</option> }
      </select>
    </label>
    if @countdown.left is some(left) {
      <span role="timer" aria-label="Time left">{in_minutes(left)}</span>
    }
  </div>
}

// This rounds up, so that it doesn't show 0:00 while it's still raining.
fn in_minutes(time: Duration) -> Text {
  seconds = time.round_up(1s).seconds()
  "{seconds / 60}:{(seconds % 60).zero_pad(2)}"
}

expect [60m, 899s, 59.5s, 1ms].map(time => in_minutes(time)) == ["60:00", "14:59", "1:00", "0:01"]
