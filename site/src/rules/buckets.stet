// Capacities are in milliliters.
pub table Bucket | capacity: Int {
  red            | 16_000
  yellow         | 12_000
  green          | 10_000
  white          | 8_000
}

pub const bucket_count = 4
