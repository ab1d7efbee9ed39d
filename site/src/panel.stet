// The controls and the figures below the picture.
import icons { Icon }
import ./audio/limiter { ceiling }
import ./rules/numbers { Percent }
import ./rules/weather { rain_name, wind_name }
import ./evening_controls { EveningControls }
import ./figures { DrummingFigures, Ledger }
import ./output
import ./speaker
import ./state

pub view Panel() {
  <div class="panel">
    <header>
      <h1>"Rain on the Awning"</h1>
      <p>
        "Pull a red toggle down to tighten its rope. Drag a bucket to move it, or click to tip it out. "
        "Swipe it up or down, or press ↑ or ↓, to tune it."
      </p>
      <SoundSwitch/>
    </header>
    <Sliders/>
    <EveningControls/>
    <DrummingFigures/>
    <Ledger/>
  </div>
}

view SoundSwitch() {
  <div class="switch">
    <button
      class.primary={not speaker.is_on}
      on.click={if speaker.is_on { speaker.mute() } else { speaker.turn_on() }}
    >
      if speaker.is_on {
        <Icon name={icons.volume_x}/>
        "Mute"
      } else {
        <Icon name={icons.headphones}/>
        "Listen"
      }
    </button>
    if output.status == :unavailable {
      <p role="alert">"This browser couldn't start the sound."</p>
    } else {
      <LevelMeter/>
    }
  </div>
}

// The meter is full at the safe ceiling.
view LevelMeter() {
  live percent = (100.0 * output.level / ceiling).to_int_clamped(0, 100)

  <div
    class="level"
    role="meter"
    aria-label="Output level"
    aria-valuenow={@percent}
    data-tip="Output level. The end of the bar is the safe ceiling."
  >
    <div style.width="{@percent}%"></div>
  </div>
}

view Sliders() {
  live sky = state.shelter.weather

  <div class="sliders">
    <Slider
      label="Rain"
      percent={state.evening.showers.setting}
      words={rain_name(@sky.rain)}
      on.slide={state.set_rain(value)}
    />
    <Slider
      label="Wind"
      percent={@sky.wind}
      words={wind_name(@sky.wind)}
      on.slide={state.set_wind(value)}
    />
    <Slider
      label="Volume"
      percent={speaker.volume}
      words="{speaker.volume}%"
      on.slide={speaker.set_volume(value)}
    />
  </div>
}

view Slider(label: Str, percent: Percent, words: Str, on.slide: Percent) {
  <div class="slider">
    {label}
    <input
      type="range"
      min="0"
      max="100"
      aria-label={label}
      aria-valuetext={words}
      value={percent}
      on.input={on.slide(value)}
    />
    <span>{words}</span>
  </div>
}
