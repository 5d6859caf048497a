// Turns a fraction into percentages, with how far chance alone could have moved it.

// The source's real rate is likely to be from `low` to `high`.
pub data Share { percent: Int, low: Int, high: Int }

// The range is Wilson's score interval, which stays honest for a handful of people. Its ends are
// rounded to whole percents, so they're found by trying the rates that lie halfway between two.
pub fn of(joined: Int, counted: Int) -> Share? {
  require 0 <= joined <= counted
  claim is_share_of(result, joined, counted)

  if counted == 0 { return none }

  middle = percent(joined, counted)
  var low = 0, high = 100
  while low < middle and not is_likely(joined, counted, 2 * low + 1) { low += 1 }
  while high > middle and not is_likely(joined, counted, 2 * high - 1) { high -= 1 }
  Share { percent: middle, low, high }
}

pub fn percent(part: Int, whole: Int) -> Int {
  require 0 <= part <= whole, whole > 0
  claim rounds_to(part, whole, result)
  claim 0 <= result <= 100

  (200 * part + whole) / (2 * whole)
}

// Whether a real rate of `halves` half percents could have given this fraction by chance.
fn is_likely(joined: Int, counted: Int, halves: Int) -> Bool {
  claim result == is_within_chance(joined, counted, 5 * halves)

  gap = 200 * i128(joined) - i128(counted) * halves
  625 * gap * gap <= 2401 * i128(counted) * halves * (200 - halves)  // 2401 / 625 is 1.96².
}

// ## What the figures mean

// To the nearest percent, with a half going up.
pub spec fn rounds_to(part: Int, whole: Int, rounded: Int) -> Bool {
  -whole < 2 * (rounded * whole - 100 * part) <= whole
}

// At a real rate of `per_mille` in 1,000, this many joins are within 1.96 standard deviations of
// the number to expect, as about 95% of outcomes are. Both sides are squared.
spec fn is_within_chance(joined: Int, counted: Int, per_mille: Int) -> Bool {
  surprise = 1000 * joined - counted * per_mille
  variance = counted * per_mille * (1000 - per_mille)
  100 * 100 * surprise * surprise <= 196 * 196 * variance
}

pub spec fn is_share_of(share: Share?, joined: Int, counted: Int) -> Bool {
  Share { percent: middle, low, high } = share else return counted == 0
  misses_no_likely_rate = every below in 0..100 {
    if is_within_chance(joined, counted, 10 * below + 5) { low <= below < high }
  }

  is_no_wider = (low == middle or is_within_chance(joined, counted, 10 * low + 5))
    and (high == middle or is_within_chance(joined, counted, 10 * high - 5))
  counted > 0
    and rounds_to(joined, counted, middle)
    and 0 <= low <= middle <= high <= 100
    and misses_no_likely_rate
    and is_no_wider
}

// Rounding never puts a worse fraction above a better or an equal one.
pub proof fn rounding_keeps_order(
  a: Int,
  of_a: Int,
  a_percent: Int,
  b: Int,
  of_b: Int,
  b_percent: Int,
) {
  require rounds_to(a, of_a, a_percent), rounds_to(b, of_b, b_percent)

  claim if a_percent > b_percent { a * of_b > b * of_a }
}

// A source is never clearly ahead of one that did as well.
pub proof fn clearly_ahead_is_ahead(a: Int, of_a: Int, b: Int, of_b: Int) {
  require 0 <= a <= of_a, 0 <= b <= of_b

  claim if of(a, of_a) is some(first) and of(b, of_b) is some(second) and second.high < first.low {
    a * of_b > b * of_a
  }
}

expect of(0, 0) is none
expect of(0, 10) == Share { percent: 0, low: 0, high: 28 }
expect of(1, 1) == Share { percent: 100, low: 21, high: 100 }
expect of(50, 100) == Share { percent: 50, low: 40, high: 60 }
expect percent(1, 8) == 13 and percent(1, 3) == 33
