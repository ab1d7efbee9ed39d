// Each cue's hiss is its number, counting from 1.
fn backlog_of(count: Int) -> Backlog {
  var backlog = Backlog()
  for number in 1..=count {
    backlog.add(Cue { sounds: [], hiss: F64(number), volume: 1.0 })
  }

  backlog
}

fn Backlog.play(edit self) -> List<F64> { @take_playable(is_suspended: false).map(cue => cue.hiss) }

test "all the waiting cues go at once, in order, and only once" {
  var backlog = backlog_of(3)
  expect backlog.play() == [1.0, 2.0, 3.0] and backlog.is_empty()
}

test "a backlog that grows too long is dropped, but not the cue that finds it so" {
  var longest = backlog_of(31), too_long = backlog_of(32)
  expect longest.play().size == 31 and too_long.play() == [32.0]
}

test "only the first of the cues that came while the sound was starting is played" {
  var backlog = backlog_of(5)
  backlog.drop_those_from_startup()
  expect backlog.play() == [1.0]
}

test "cues that come while the sound is suspended are neither played nor saved" {
  var backlog = backlog_of(3)
  expect backlog.take_playable(is_suspended: true).is_empty() and backlog.play().is_empty()
}
