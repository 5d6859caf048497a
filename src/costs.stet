// What a newcomer and a member cost from each source, with spending and people at the same age.
import fields
import time { Date }
import server/backend { Now, User }
import ../share/periods { Period }
import ../share/spans { Span }
import ./access
import ./cohort
import ./comparison
import ./expense { Expense }
import ./lead { Lead }
import ./roles { Role }
import ./scope { Scope, in_period, may_be_chosen }
import ./spending
import ./state { State }

// `before_spending` is how many of those whom Compare counts are left out of `counted`.
pub data Sums {
  counted_cents: Int,
  too_new_cents: Int,
  joined: Int,
  counted: Int,
  before_spending: Int,
}

// A cost is in cents, and is none with no counted spending or nobody to divide by.
pub data SourceCosts {
  key id: Text,
  number: Int,  // Its place in the order in which the sources were added.
  name: Text,
  is_retired: Bool,
  sums: Sums,
  has_enough: Bool,
  per_newcomer: Int?,
  per_member: Int?,
}

pub SourceCosts is fields.Fields

// Spending on days after `cutoff` is too new to count.
pub data Costs {
  span: Span,
  cutoff: Date,
  sources: List<SourceCosts>,
  total: Sums,
  per_newcomer: Int?,
  per_member: Int?,
}

export query of_sources(
  user: User,
  db: State,
  now: Now,
  tried_span: Span?,
  period: Period,
) -> Costs {
  spec day = db.today(now)
  spec in_force = expenses_in_force(db)
  spec everyone = in_period(db, period, day)
  claim succeeds == (user.role >= Role.owner.rank() and may_be_chosen(period))
  claim if succeeds {
    result.span == (tried_span else db.span)
      and result.cutoff.day_number() == day.day_number() - result.span
  }

  claim if succeeds {
    every row in result.sources {
      is_row_of(db, row, in_force, everyone, result.span, period, day)
    }
  }

  claim if succeeds {
    has_each_source_once(db, result.sources, in_force, result.span, period, day)
  }

  claim if succeeds { is_cheapest_first(result.sources) }
  claim if succeeds { has_its_total(result) }

  unvoided = unvoided_expenses(db, user)
  scope = Scope(db, now, tried_span, period)
  rows = cheapest_first(by_source(db, user, unvoided, scope.leads(db, user), scope))
  total = Sums {
    counted_cents: rows.sum(row => row.sums.counted_cents),
    too_new_cents: rows.sum(row => row.sums.too_new_cents),
    joined: rows.sum(row => row.sums.joined),
    counted: rows.sum(row => row.sums.counted),
    before_spending: rows.sum(row => row.sums.before_spending),
  }

  Costs {
    span: scope.span,
    cutoff: scope.cutoff(),
    sources: rows,
    total,
    per_newcomer: cost(total.counted_cents, total.counted),
    per_member: cost(total.counted_cents, total.joined),
  }
}

fn unvoided_expenses(db: State, user: User) -> List<Expense> {
  claim succeeds == (user.role >= Role.owner.rank())
  claim if succeeds { identical(result[..], expenses_in_force(db)) }

  recorded = access.expenses(db, user).map(it => it.1)
  prove identical(recorded[..], db.saved_expenses().map(it => it.1))
  recorded.filter(it => it.voiding is none)
}

fn by_source(
  db: State,
  user: User,
  unvoided: [Expense],
  leads: [Lead],
  scope: Scope,
) -> List<SourceCosts> {
  claim every row in result {
    is_row_of(db, row, unvoided, leads, scope.span, scope.period, scope.today)
  }

  claim has_each_source_once(db, result, unvoided, scope.span, scope.period, scope.today)

  Scope { span, period, today } = scope
  var rows = List<SourceCosts>()
  sources = access.sources(db, user)
  for number, id in sources.keys() {
    invariant every other: Text {
      rows.count(row => row.id == other) == Int(
        sources.keys()[..number].has(other) and has_spending(other, unvoided, span, period, today)
      )
    }

    prove not sources.keys()[..number].has(id)
    its_expenses = unvoided.filter(it => it.source_id == id)
    its_leads = leads.filter(lead => lead.source_id() == id)
    sums = add_up(its_expenses, its_leads, span, period, today)
    if sums.counted_cents + sums.too_new_cents == 0 { continue }
    rows.push(SourceCosts {
      id,
      number,
      name: sources[id].name,
      is_retired: sources[id].is_retired,
      sums,
      has_enough: sums.counted >= comparison.enough_people,
      per_newcomer: cost(sums.counted_cents, sums.counted),
      per_member: cost(sums.counted_cents, sums.joined),
    })
  }

  rows
}

// This takes all of one source's unvoided expenses, and its people in the period.
fn add_up(expenses: [Expense], leads: [Lead], span: Span, period: Period, today: Date) -> Sums {
  claim has_spending_of(result, expenses, span, period, today)
  claim has_people_of(result, expenses, leads, span, today)

  splits = expenses.map(it => spending.split(it, span, period, today))
  prove splits.map(it => it.counted)
    == expenses.map(it => spending.counted_cents(it, span, period, today))
  prove splits.map(it => it.too_new)
    == expenses.map(it => spending.too_new_cents(it, span, period, today))

  // Years of earlier members would make the first bill look cheap.
  earliest = expenses.map(it => it.first_day).min()
  paid_for = leads.filter(lead => earliest is some(day) and lead.dates.first_contact >= day)
  prove identical(paid_for[..], leads.filter(lead => follows_spending(lead, expenses)))
  tally = cohort.tally(paid_for, span, today)
  Sums {
    counted_cents: splits.sum(it => it.counted),
    too_new_cents: splits.sum(it => it.too_new),
    joined: tally.joined,
    counted: tally.counted,
    before_spending: cohort.tally(leads, span, today).counted - tally.counted,
  }
}

// To the nearest cent, with a half going up.
fn cost(cents: Int, people: Int) -> Int? {
  claim is_cost_of(result, cents, people)

  if cents > 0 and people > 0 { (2 * cents + people) / (2 * people) } else { none }
}

expect cost(3334, 4) == 834 and cost(10_000, 12) == 833 and cost(1, 12) == 0
expect cost(0, 12) is none and cost(100, 0) is none

fn cheapest_first(rows: [SourceCosts]) -> List<SourceCosts> {
  claim is_permutation(result, rows) and is_cheapest_first(result)

  rows.sorted_by(row => match row.per_member {
    some(cents) if row.has_enough => (0, cents, row.number)
    some(cents) => (1, cents, row.number)
    none => (2, -row.sums.counted_cents, row.number)
  })
}

// ## What Costs has to show

spec fn expenses_in_force(db: State) -> [Expense] {
  db.saved_expenses().map(it => it.1).filter(it => it.voiding is none)
}

spec fn is_row_of(
  db: State,
  row: SourceCosts,
  unvoided: [Expense],
  leads: [Lead],
  span: Int,
  period: Period,
  today: Date,
) -> Bool {
  source = db.sources.row(row.id) else return false
  its_expenses = unvoided.filter(it => it.source_id == row.id)
  its_leads = leads.filter(lead => lead.source_id() == row.id)
  row.name == source.name
    and row.is_retired == source.is_retired
    and has_spending_of(row.sums, its_expenses, span, period, today)
    and has_people_of(row.sums, its_expenses, its_leads, span, today)
    and row.has_enough == (row.sums.counted >= 10)
    and is_cost_of(row.per_newcomer, row.sums.counted_cents, row.sums.counted)
    and is_cost_of(row.per_member, row.sums.counted_cents, row.sums.joined)
}

spec fn has_spending_of(
  sums: Sums,
  expenses: [Expense],
  span: Int,
  period: Period,
  today: Date,
) -> Bool {
  sums.counted_cents == expenses.sum(it => spending.counted_cents(it, span, period, today))
    and sums.too_new_cents == expenses.sum(it => spending.too_new_cents(it, span, period, today))
}

spec fn has_people_of(
  sums: Sums,
  expenses: [Expense],
  leads: [Lead],
  span: Int,
  today: Date,
) -> Bool {
  included = leads.filter(lead => follows_spending(lead, expenses))
  sums.counted == included.count(lead => cohort.is_old_enough(lead, span, today))
    and sums.joined == included.count(
      lead => cohort.is_old_enough(lead, span, today) and cohort.joined_within(lead, span)
    )
    and sums.counted + sums.before_spending
      == leads.count(lead => cohort.is_old_enough(lead, span, today))
}

spec fn follows_spending(lead: Lead, expenses: [Expense]) -> Bool {
  any paid in expenses { paid.first_day <= lead.dates.first_contact }
}

spec fn is_cost_of(shown: Int?, cents: Int, people: Int) -> Bool {
  rounded = shown else return cents <= 0 or people <= 0
  cents > 0 and -people < 2 * (rounded * people - cents) <= people
}

spec fn has_each_source_once(
  db: State,
  rows: [SourceCosts],
  unvoided: [Expense],
  span: Int,
  period: Period,
  today: Date,
) -> Bool {
  every id: Text {
    rows.count(row => row.id == id)
      == Int(db.sources.row(id) is not none and has_spending(id, unvoided, span, period, today))
  }
}

spec fn has_spending(id: Str, unvoided: [Expense], span: Int, period: Period, today: Date) -> Bool {
  its_expenses = unvoided.filter(it => it.source_id == id)
  its_expenses.sum(it => spending.counted_cents(it, span, period, today))
      + its_expenses.sum(it => spending.too_new_cents(it, span, period, today))
    != 0
}

spec fn has_its_total(shown: Costs) -> Bool {
  (total, rows) = (shown.total, shown.sources)
  total.counted_cents == rows.sum(row => row.sums.counted_cents)
    and total.too_new_cents == rows.sum(row => row.sums.too_new_cents)
    and total.joined == rows.sum(row => row.sums.joined)
    and total.counted == rows.sum(row => row.sums.counted)
    and is_cost_of(shown.per_newcomer, total.counted_cents, total.counted)
    and is_cost_of(shown.per_member, total.counted_cents, total.joined)
}

spec fn is_cheapest_first(rows: [SourceCosts]) -> Bool {
  every i in 0..rows.size {
    every j in i + 1..rows.size { not outranks(rows[j], rows[i]) }
  }
}

spec fn outranks(a: SourceCosts, b: SourceCosts) -> Bool {
  match (a.per_member, b.per_member) {
    (some(_), none) => true
    (none, some(_)) => false
    (some(_), some(_)) if a.has_enough != b.has_enough => a.has_enough
    (some(a_cost), some(b_cost)) if a_cost != b_cost => a_cost < b_cost
    (none, none) if a.sums.counted_cents != b.sums.counted_cents =>
      a.sums.counted_cents > b.sums.counted_cents
    else => a.number < b.number
  }
}
