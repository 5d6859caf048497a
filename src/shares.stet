// Turns a fraction into percentages, with how far chance alone could have moved it.

// The source's real rate is likely to be from `low` to `high`.
pub data Share { percent: Int, low: Int, high: Int }

// The width of a 95% interval, in standard deviations.
const z = 1.96

// The range is Wilson's score interval, which stays honest for a handful of people.
pub fn of(joined: Int, counted: Int) -> Share? {
  if counted == 0 { return none }

  (n, rate) = (F64(counted), F64(joined) / F64(counted))
  middle = rate + z * z / (2.0 * n)
  spread = z * (rate * (1.0 - rate) / n + z * z / (4.0 * n * n)).sqrt()
  scale = 1.0 + z * z / n
  Share {
    percent: percent(joined, counted),
    low: rounded((middle - spread) / scale),
    high: rounded((middle + spread) / scale),
  }
}

pub fn percent(part: Int, whole: Int) -> Int { (200 * part + whole) / (2 * whole) }

fn rounded(fraction: F64) -> Int { (100.0 * fraction).round().to_int_clamped(0, 100) }

expect of(0, 0) is none
expect of(0, 10) == Share { percent: 0, low: 0, high: 28 }
expect of(1, 1) == Share { percent: 100, low: 21, high: 100 }
expect of(50, 100) == Share { percent: 50, low: 40, high: 60 }
expect percent(1, 8) == 13 and percent(1, 3) == 33
