// What Compare, Costs and a source's page are worked out for: a span, a period and the day.
import calls
import time { Date }
import server/backend { User }
import ../share/periods { Period }
import ../share/spans { Span }
import ./access
import ./lead { Lead }
import ./state { State }

pub data Scope { span: Span, period: Period, today: Date }

// This uses the studio's span unless it's given another to try.
pub fn Scope.new(db: State, now: Moment, tried_span: Span?, period: Period) -> Scope {
  claim succeeds == may_be_chosen(period)

  if period.problem() is some(reason) { fail calls.invalid(reason) }
  Scope { span: tried_span else db.span, period, today: db.today(now) }
}

// People and spending after this day are too new to count.
pub fn Scope.cutoff(self) -> Date {
  @today.plus_days(-@span) else panic("today is far from the calendar's start")
}

pub fn Scope.has(self, lead: Lead) -> Bool {
  claim result == belongs_in(lead, @period, @today)

  not lead.is_set_aside and @period.has(lead.dates.first_contact, @today)
}

pub fn Scope.leads(self, db: State, user: User) -> List<Lead> {
  claim identical(result[..], in_period(db, @period, @today))

  access.leads(db, user).filter(lead => @has(lead))
}

// ## Who has to be in a period
// These share no code with Scope or Period, so that one slip can't change both.

pub spec fn in_period(db: State, period: Period, today: Date) -> [Lead] {
  db.leads.entries().map(entry => entry.1).filter(lead => belongs_in(lead, period, today))
}

pub spec fn belongs_in(lead: Lead, period: Period, today: Date) -> Bool {
  not lead.is_set_aside and is_within(lead.dates.first_contact, period, today)
}

pub spec fn is_within(day: Date, period: Period, today: Date) -> Bool {
  start = match period {
    :between(first, last) => return first.day_number() <= day.day_number() <= last.day_number()
    :all_time => some(day)
    :year => today.plus_months(-12)
    :half_year => today.plus_months(-6)
    :quarter => today.plus_months(-3)
  }

  start is some(earliest) and earliest <= day
}

pub spec fn may_be_chosen(period: Period) -> Bool {
  :between(first, last) = period else return true
  first.year >= 2000 and first.day_number() <= last.day_number()
}
