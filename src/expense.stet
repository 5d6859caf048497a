// What was spent on a source, as it's saved.
import time { Date }
import ../share/money { Amount }

pub type ExpenseNote = Text where it.char_count() <= 200, "Keep the note to 200 characters."

pub data Voiding { reason: Text, author_id: Text, at: Moment }

// A wrong expense isn't edited or deleted. It's voided, which takes it out of every figure.
pub data Expense {
  source_id: Text,
  amount: Amount,
  first_day: Date,
  last_day: Date,
  note: ExpenseNote,
  author_id: Text,
  at: Moment,
  voiding: Voiding? = none,
} where first_day.year >= 2000 and 0 <= time.days_between(first_day, last_day) < 366
