// The date and time, which go on while the device sleeps, as the frames' clock may not. They're
// behind a port so that a test can put the device to sleep.

pub port WallClock {
  now() -> Moment
}

pub data DeviceClock {}

pub DeviceClock is WallClock {
  fn now(self) -> Moment { Clock.now() }
}
