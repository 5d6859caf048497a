// The textbook formula for Wilson's interval, in percent.
fn wilson(joined: Int, counted: Int) -> (F64, F64) {
  (z, n, rate) = (1.96, F64(counted), F64(joined) / F64(counted))
  middle = rate + z * z / (2.0 * n)
  spread = z * (rate * (1.0 - rate) / n + z * z / (4.0 * n * n)).sqrt()
  scale = 100.0 / (1.0 + z * z / n)
  ((middle - spread) * scale, (middle + spread) * scale)
}

fn matches_the_textbook(joined: Int, counted: Int) -> Bool {
  (low, high) = wilson(joined, counted)
  of(joined, counted) is some(share)
    and F64(share.low) == low.round()
    and F64(share.high) == high.round()
}

test "the likely range is the textbook's, for every fraction of up to 200 people" {
  for counted in 1..=200 {
    for joined in 0..=counted { expect matches_the_textbook(joined, counted) }
  }
}

test "and for far more people than a studio has" {
  for counted in [3000, 1_000_000, 4_000_000_000] {
    for joined in [0, 1, counted / 3, counted / 2, counted - 1, counted] {
      expect matches_the_textbook(joined, counted)
    }
  }
}
