// The span, in days, and what it makes of each newcomer.

pub type Span = Int where 1 <= it <= 365, "Choose from 1 to 365 days."

// Where someone stands in the comparison. Those who are counted make up the bottom of the fraction.
pub table Standing | is_counted: Bool {
  joined_in_time   | true
  joined_late      | true
  not_joined       | true
  too_new          | false
  set_aside        | false
}
