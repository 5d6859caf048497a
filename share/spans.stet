// Lengths of time in days, as the owner chooses them.

pub type Span = Int where 1 <= it <= 365, "Choose from 1 to 365 days."
