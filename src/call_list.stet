// The undecided people who are nearing the end of the span, and the calls that are made to them.
import time { Date }
import server/backend { Now, Tx, User }
import ../share/details { Details, Note }
import ../share/happenings { CallResult }
import ../share/spans { Span }
import ./access { Newcomer }
import ./history { HistoryLine }
import ./lead { Lead }
import ./newcomers
import ./state { State }

pub fn is_due(lead: Lead, span: Span, notice: Span, today: Date) -> Bool {
  spec last_day = lead.dates.first_contact.day_number() + span
  spec is_open = lead.dates.joined is none and lead.dates.declined is none and not lead.is_set_aside
  claim result == (is_open and last_day - notice <= today.day_number() <= last_day)

  // Nobody is chased once they've decided, and nobody's span runs out without a day's warning.
  claim if result { lead.dates.joined is none and lead.dates.declined is none }
  claim if is_open and today.day_number() == last_day - 1 { result }

  lead.dates.status() is :undecided
    and not lead.is_set_aside
    and 0 <= days_left(lead, span, today) <= notice
}

fn days_left(lead: Lead, span: Span, today: Date) -> Int { span - lead.dates.age_on(today) }

pub data PersonToCall {
  key id: Text,
  details: Details,
  source_name: Text,
  days_left: Int,
  visits: Int,
  last_visit: Date?,
  last_call: HistoryLine?,
}

// Both lists begin with those who have the least time left.
pub data CallList {
  span: Span,
  notice: Span,
  today: Date,
  to_call: List<PersonToCall> = [],
  called_today: List<PersonToCall> = [],
}

export query current(user: User, db: State, now: Now) -> CallList { build(db, user, db.today(now)) }

export query count(user: User, db: State, now: Now) -> Int {
  build(db, user, db.today(now)).to_call.size
}

export mutation log_call(
  user: User,
  edit db: State,
  edit tx: Tx,
  id: Text,
  outcome: CallResult,
  note: Note,
) {
  _ = access.lead_to_change(db, user, id)
  history.note(edit db, edit tx, id, :called(outcome, note.trim()))
}

fn build(db: State, user: User, today: Date) -> CallList {
  due = access.newcomers_where(db, user, lead => is_due(lead, db.span, db.notice, today))
  var list = CallList { span: db.span, notice: db.notice, today }
  for newcomer in due.sorted_by(it => it.lead.dates.first_contact) {
    if newcomer.contact.wants_no_calls { continue }
    person = describe(db, user, newcomer, today)
    was_called = person.last_call is some(call) and db.today(call.at) == today
    if was_called { list.called_today.push(person) } else { list.to_call.push(person) }
  }

  list
}

fn describe(db: State, user: User, newcomer: Newcomer, today: Date) -> PersonToCall {
  Newcomer { id, lead, contact } = newcomer
  PersonToCall {
    id,
    details: newcomers.details_of(contact),
    source_name: access.source(db, user, lead.source_id()).name,
    days_left: days_left(lead, db.span, today),
    visits: lead.dates.visits.size,
    last_visit: lead.dates.visits.max(),
    last_call: history.newest_first(db, user, id)
      .first_where(line => line.happening is :called(_, _)),
  }
}
