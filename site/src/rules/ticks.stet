// The water, the cloth and the rain all move on together, a tick at a time.

pub const ticks_per_second = 60
