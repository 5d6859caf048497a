// What a phone matches. Phones are kept as they were typed, and compared by their digits.
import unicode

pub fn digits(phone: Str) -> List<u8> { phone.bytes.filter(byte => byte.is_digit()) }

// Two phones are the same if their keys are. That's the last nine digits, which leaves out a
// country code or the 0 that it replaces.
pub fn key(phone: Str) -> List<u8> {
  var last = digits(phone)
  if last.size > 9 { last.remove_range(0, last.size - 9) }
  last
}

expect key("06 12 34 56 78") == key("+33 612345678")
expect key("612345678") == key("+34 612345678")
expect key("612345678") != key("712345678")
expect key("12345678") != key("+47 12345678")

// Whether a search may be one whole phone, however it's punctuated.
pub fn could_be_one(search: Str) -> Bool {
  not digits(search).is_empty() and not search.chars.any(unicode.is_letter)
}

// Whether one word of a search, such as "555-01", is part of this phone.
pub fn has_part(phone: Str, word: Str) -> Bool {
  word.bytes.all(byte => byte is '0'..='9' | '(' | ')' | '+' | '-' | '.')
    and digits(phone).contains(digits(word))
}

// ## When two phones have to be the same
// This shares no code with `key`, so that one slip can't change both.

pub spec fn are_one_number(one: [u8], other: [u8]) -> Bool {
  if one.size < 9 or other.size < 9 { return one == other }
  every back in 1..=9 { one[one.size - back] == other[other.size - back] }
}
