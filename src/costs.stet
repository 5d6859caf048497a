// What a newcomer and a member cost from each source, with spending and people at the same age.
import fields
import time { Date }
import server/backend { Now, User }
import ../share/periods { Period }
import ../share/spans { Span }
import ./access
import ./cohort
import ./comparison
import ./expense { Expense }
import ./lead { Lead }
import ./spending
import ./state { State }

// `before_spending` is how many of those whom Compare counts are left out of `counted`.
pub data Sums {
  counted_cents: Int,
  too_new_cents: Int,
  joined: Int,
  counted: Int,
  before_spending: Int,
}

// A cost is in cents, and is none with no counted spending or nobody to divide by.
pub data SourceCosts {
  key id: Text,
  number: Int,  // Its place in the order in which the sources were added.
  name: Text,
  is_retired: Bool,
  sums: Sums,
  has_enough: Bool,
  per_newcomer: Int?,
  per_member: Int?,
}

pub SourceCosts is fields.Fields

// Spending on days after `cutoff` is too new to count.
pub data Costs {
  span: Span,
  cutoff: Date,
  sources: List<SourceCosts>,
  total: Sums,
  per_newcomer: Int?,
  per_member: Int?,
}

// This uses the studio's span unless it's given another to try.
export query of_sources(
  user: User,
  db: State,
  now: Now,
  tried_span: Span?,
  period: Period,
) -> Costs {
  unvoided = access.expenses(db, user).map(it => it.1).filter(it => it.voiding is none)
  comparison.check_period(period)
  (span, today) = (tried_span else db.span, db.today(now))
  leads = access.leads(db, user).filter(lead => comparison.is_in(lead, period, today))
  rows = cheapest_first(by_source(db, user, unvoided, leads, span, period, today))
  total = Sums {
    counted_cents: rows.sum(row => row.sums.counted_cents),
    too_new_cents: rows.sum(row => row.sums.too_new_cents),
    joined: rows.sum(row => row.sums.joined),
    counted: rows.sum(row => row.sums.counted),
    before_spending: rows.sum(row => row.sums.before_spending),
  }

  Costs {
    span,
    cutoff: today.plus_days(-span) else panic("today is far from the calendar's start"),
    sources: rows,
    total,
    per_newcomer: cost(total.counted_cents, total.counted),
    per_member: cost(total.counted_cents, total.joined),
  }
}

fn by_source(
  db: State,
  user: User,
  unvoided: [Expense],
  leads: [Lead],
  span: Span,
  period: Period,
  today: Date,
) -> List<SourceCosts> {
  var rows = List<SourceCosts>()
  sources = access.sources(db, user)
  for number, id in sources.keys() {
    its_expenses = unvoided.filter(it => it.source_id == id)
    its_leads = leads.filter(lead => lead.source_id() == id)
    sums = add_up(its_expenses, its_leads, span, period, today)
    if sums.counted_cents + sums.too_new_cents == 0 { continue }
    rows.push(SourceCosts {
      id,
      number,
      name: sources[id].name,
      is_retired: sources[id].is_retired,
      sums,
      has_enough: sums.counted >= comparison.enough_people,
      per_newcomer: cost(sums.counted_cents, sums.counted),
      per_member: cost(sums.counted_cents, sums.joined),
    })
  }

  rows
}

// This takes all of one source's unvoided expenses, and its people in the period.
fn add_up(expenses: [Expense], leads: [Lead], span: Span, period: Period, today: Date) -> Sums {
  splits = expenses.map(it => spending.split(it, span, period, today))

  // Years of earlier members would make the first bill look cheap.
  earliest = expenses.map(it => it.first_day).min()
  paid_for = leads.filter(lead => earliest is some(day) and lead.dates.first_contact >= day)
  tally = cohort.tally(paid_for, span, today)
  Sums {
    counted_cents: splits.sum(it => it.counted),
    too_new_cents: splits.sum(it => it.too_new),
    joined: tally.joined,
    counted: tally.counted,
    before_spending: cohort.tally(leads, span, today).counted - tally.counted,
  }
}

// To the nearest cent, with a half going up.
fn cost(cents: Int, people: Int) -> Int? {
  if cents > 0 and people > 0 { (2 * cents + people) / (2 * people) } else { none }
}

expect cost(3334, 4) == 834 and cost(10_000, 12) == 833 and cost(1, 12) == 0
expect cost(0, 12) is none and cost(100, 0) is none

fn cheapest_first(rows: [SourceCosts]) -> List<SourceCosts> {
  rows.sorted_by(row => match row.per_member {
    some(cents) if row.has_enough => (0, cents, row.number)
    some(cents) => (1, cents, row.number)
    none => (2, -row.sums.counted_cents, row.number)
  })
}
