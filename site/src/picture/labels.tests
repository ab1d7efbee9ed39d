// Each step takes a bucket to one end, and then some way back.
data Move { bucket: Bucket, to_right: Bool, back: u8 }

test "a flag is never at another's height, or across its pole" (moves: List<Move>) {
  var lineup = Lineup()
  for move in moves {
    for _ in 0..last_spot { lineup.nudge(move.bucket, move.to_right) }
    for _ in 0..Int(move.back) % 16 { lineup.nudge(move.bucket, not move.to_right) }
  }

  for (width, height) in [(1280.0, 604.0), (390.0, 437.0), (844.0, 320.0)] {
    stage = Stage { width, height }
    var poles = List<(F64, Int)>()
    for bucket in Bucket.all {
      :flag(flag) = placing_of(stage, lineup, bucket) else continue
      (left, right) = pail_of(stage, lineup, bucket).sides(1.0)
      x = if flag.flies_right { right } else { left }
      expect (x < width / 3.0 and flag.flies_right)
        or (x > width * 2.0 / 3.0 and not flag.flies_right)
      for (other_x, its_flags_below) in poles {
        if (other_x - x).abs() > width / 3.0 { continue }
        is_further_in = (other_x > x) == flag.flies_right
        expect if is_further_in {
          its_flags_below < flag.flags_below
        } else {
          its_flags_below > flag.flags_below
        }
      }

      poles.push((x, flag.flags_below))
    }
  }
}
