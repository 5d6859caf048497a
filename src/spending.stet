// Counts an expense day by day, at the same age as the people whom it paid for.
import time { Date }
import ../share/periods { Period }
import ../share/spans { Span }
import ./cohort
import ./expense { Expense }
import ./lead { Lead }
import ./scope { Scope, is_within }

// These are cents. `outside` is what falls on days outside the period.
pub data Split { counted: Int = 0, too_new: Int = 0, outside: Int = 0 }

pub fn split(expense: Expense, span: Span, period: Period, today: Date) -> Split {
  claim result.counted == counted_cents(expense, span, period, today)
  claim result.too_new == too_new_cents(expense, span, period, today)

  // No cent is lost, or is in two places.
  claim result.counted + result.too_new + result.outside == expense.amount
  claim result.counted >= 0 and result.too_new >= 0 and result.outside >= 0

  // A campaign that's newer than the span costs nothing yet, and an old one is never held back.
  claim if time.days_between(expense.first_day, today) < span { result.counted == 0 }
  claim if time.days_between(expense.last_day, today) >= span { result.too_new == 0 }
  claim if period is :all_time { result.outside == 0 }

  days = expense.first_day.through(expense.last_day)
  (equal_part, leftover) = (expense.amount / days.size, expense.amount % days.size)
  var total = Split {}
  for number, day in days {
    invariant total.counted + total.too_new + total.outside
      == number * equal_part + min(number, leftover)

    part = equal_part + Int(number < leftover)
    if not period.has(day, today) {
      total.outside += part
    } else if time.days_between(day, today) < span {
      total.too_new += part
    } else {
      total.counted += part
    }
  }

  total
}

// ## The rules for counting it

pub spec fn counted_cents(expense: Expense, span: Int, period: Period, today: Date) -> Int {
  expense.first_day.through(expense.last_day).sum(day => {
    if is_counted(day, span, period, today) { part_on(expense, day) } else { 0 }
  })
}

pub spec fn too_new_cents(expense: Expense, span: Int, period: Period, today: Date) -> Int {
  expense.first_day.through(expense.last_day).sum(day => {
    is_too_new = is_within(day, period, today) and not is_counted(day, span, period, today)
    if is_too_new { part_on(expense, day) } else { 0 }
  })
}

spec fn is_counted(day: Date, span: Int, period: Period, today: Date) -> Bool {
  is_within(day, period, today) and day.day_number() + span <= today.day_number()
}

spec fn part_on(expense: Expense, day: Date) -> Int {
  day_count = expense.last_day.day_number() - expense.first_day.day_number() + 1
  earlier_days = day.day_number() - expense.first_day.day_number()
  expense.amount / day_count + Int(earlier_days < expense.amount % day_count)
}

// A day is counted just when Compare would count someone who was first contacted on it.
pub proof fn days_count_as_people_do(lead: Lead, span: Span, period: Period, today: Date) {
  require not lead.is_set_aside

  claim is_counted(lead.dates.first_contact, span, period, today)
    == ((Scope { span, period, today }).has(lead) and cohort.standing(lead, span, today).is_counted)
}
