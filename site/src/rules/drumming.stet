// Counts how the latest drops sounded.
import ./shelter { Impact }
import ./ticks { ticks_per_second }
import ./tone { Timbre }

pub const remembered_seconds = 3

// The timbres of each recent tick's drops, oldest first.
pub type Drumming { ticks: List<List<Timbre>> = [] }

pub fn Drumming.new() -> Drumming { Drumming {} }

pub fn Drumming.tick(edit self, impacts: [Impact]) {
  @ticks.push(impacts.map(impact => impact.tone.timbre))
  if @ticks.size > remembered_seconds * ticks_per_second { _ = @ticks.remove(0) }
}

pub fn Drumming.count(self, timbre: Timbre) -> Int {
  @ticks.sum(tick => tick.count(it => it == timbre))
}
