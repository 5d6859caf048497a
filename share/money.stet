// Money, which is kept in whole cents.

pub type Amount = Int where 1 <= it <= 100_000_000

// Reads an amount as it's typed, such as "75" or "1,200.5".
pub fn parse(typed: Str) -> Amount? {
  (whole, fraction) = typed.trim().cut('.')
  decimals = fraction else ""
  if decimals.size > 2 or not has_fair_commas(whole) { return none }
  digits = whole.replace(",", "") + decimals + "0".repeat(2 - decimals.size)
  Amount.of(try digits.parse_digits(10))
}

// "12,50" and "0,500" were probably meant as decimals, so they mustn't be read as 1250 and 500.
fn has_fair_commas(whole: Str) -> Bool {
  (first, some(rest)) = whole.cut(',') else return true
  1 <= first.size <= 3
    and not first.starts_with("0")
    and rest.split(',').list().all(group => group.size == 3)
}

// This has commas and a point in every language, so that what's shown can be typed again.
pub fn text(cents: Int) -> Text { "{(cents / 100).with_commas()}.{(cents % 100).zero_pad(2)}" }
