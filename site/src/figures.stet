// How the drops sound, and where they've gone.
import ./rules/drumming { remembered_seconds }
import ./rules/tone { Timbre }
import ./state

pub view DrummingFigures() {
  live total = max(state.figures.drops.sum(), 1)

  <section>
    <h2>"Drops in the last {remembered_seconds} seconds"</h2>
    <dl class="drumming">
      for timbre in Timbre.all {
        count = state.figures.drops[Int(timbre)]
        <div
          class="tone-{timbre.name}"
          style.background-size="{100 * count / @total}% 3px, 100% 3px"
        >
          <dt><b>{timbre.label}</b>" on {timbre.surface}"</dt>
          <dd>{count.with_commas()}</dd>
        </div>
      }
    </dl>
  </section>
}

pub view Ledger() {
  live tally = state.figures.tally

  <section>
    <h2>"Where the rain is"</h2>
    <dl class="ledger">
      <div><dt>"On the awning"</dt><dd>{in_liters(@tally.on_awning)}</dd></div>
      <div><dt>"In the buckets"</dt><dd>{in_liters(@tally.in_buckets)}</dd></div>
      <div><dt>"On the ground"</dt><dd>{in_liters(@tally.on_ground)}</dd></div>
      <div class="total"><dt>"All that fell"</dt><dd>{in_liters(@tally.fallen)}</dd></div>
    </dl>
  </section>
}

// Nothing is rounded, so the figures add up on the screen as they do in the ledger.
fn in_liters(milliliters: Int) -> Text {
  "{(milliliters / 1000).with_commas()}.{(milliliters % 1000).zero_pad(3)} L"
}

expect in_liters(7) == "0.007 L"
expect in_liters(1_234_050) == "1,234.050 L"
