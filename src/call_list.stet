// The undecided people who are nearing the end of the span or are due a call back, and the calls
// that are made to them.
import calls
import time { Date }
import server/backend { Now, Tx, User }
import ../share/details { Details, Note }
import ../share/happenings { Call, CallResult }
import ../share/spans { Span }
import ./access { Newcomer }
import ./dates
import ./history { HistoryLine }
import ./lead { Lead }
import ./newcomers
import ./state { State }

pub fn is_due(lead: Lead, span: Span, notice: Span, today: Date) -> Bool {
  spec last_day = lead.dates.first_contact.day_number() + span
  spec is_open = lead.dates.joined is none and lead.dates.declined is none and not lead.is_set_aside
  spec is_nearing_end = last_day - notice <= today.day_number() <= last_day
  spec has_day_come = lead.call_back is some(day) and day.day_number() <= today.day_number()
  claim result == (is_open and (is_nearing_end or has_day_come))

  // Nobody is chased once they've decided, and nobody's span runs out without a day's warning.
  claim if result { lead.dates.joined is none and lead.dates.declined is none }
  claim if is_open and today.day_number() == last_day - 1 { result }

  lead.dates.status() is :undecided
    and not lead.is_set_aside
    and (0 <= days_left(lead, span, today) <= notice
      or (lead.call_back is some(it) and it <= today))
}

fn days_left(lead: Lead, span: Span, today: Date) -> Int { span - lead.dates.age_on(today) }

pub data PersonToCall {
  key id: Text,
  details: Details,
  source_name: Text,
  days_left: Int,  // This is negative after the span's last day.
  visits: Int,
  last_visit: Date?,
  last_call: HistoryLine?,
  call_back: Date?,
}

// Both lists begin with those who have the least time left.
pub data CallList {
  span: Span,
  notice: Span,
  today: Date,
  to_call: List<PersonToCall> = [],
  called_or_waiting: List<PersonToCall> = [],
}

export query current(user: User, db: State, now: Now) -> CallList {
  spec day = db.today(now)
  claim if db.is_whole() { succeeds }

  // Each person who should be called is on exactly one of the two parts, and nobody else is.
  claim if succeeds {
    every id: Text {
      times_listed(result, id) == Int(should_be_called(db, id, day))
    }
  }

  // Nobody is bothered after asking not to be, or after deciding.
  claim if succeeds {
    every id: Text {
      if wants_peace(db, id) { times_listed(result, id) == 0 }
    }
  }

  claim if succeeds {
    is_in_order(result.to_call) and is_in_order(result.called_or_waiting)
  }

  claim if succeeds {
    every person in result.to_call + result.called_or_waiting { is_true_of(db, person, day) }
  }

  // Nobody is passed over unless their day is still to come, or they have none and were called
  // today.
  claim if succeeds {
    every person in result.called_or_waiting {
      if person.call_back is some(wanted) {
        day < wanted
      } else {
        was_called_on(db, person.id, day)
      }
    }
  }

  // Nobody is put up to be called before the day that they asked for.
  claim if succeeds {
    every person in result.to_call { (person.call_back else day) <= day }
  }

  today = db.today(now)
  due = access.newcomers_where(db, user, lead => is_due(lead, db.span, db.notice, today))
  oldest_first = due.sorted_by(it => it.lead.dates.first_contact)
  var list = CallList { span: db.span, notice: db.notice, today }
  for done, newcomer in oldest_first {
    // Those who are done have been listed, unless they want no calls.
    invariant every id: Text {
      times_listed(list, id)
        == if db.contact_of(id)?.wants_no_calls == false {
          oldest_first[..done].count(it => it.id == id)
        } else {
          0
        }
    }

    // Each part stays in order, since nobody still to come is more urgent than anyone on it.
    invariant is_in_order(list.to_call) and is_in_order(list.called_or_waiting)
    invariant every later in oldest_first[done..] {
      every listed in list.to_call + list.called_or_waiting {
        listed.days_left <= days_left(later.lead, db.span, today)
      }
    }

    if newcomer.contact.wants_no_calls { continue }
    person = describe(db, user, newcomer, today)
    if can_wait(db, person, today) {
      list.called_or_waiting.push(person)
    } else {
      list.to_call.push(person)
    }
  }

  list
}

// A day that has come outranks a call today, which a change of time zone can put on the same day.
fn can_wait(db: State, person: PersonToCall, today: Date) -> Bool {
  if person.call_back is some(day) { return today < day }
  person.last_call is some(call) and db.today(call.at) == today
}

export query count(user: User, db: State, now: Now) -> Int { current(user, db, now).to_call.size }

export mutation log_call(
  user: User,
  edit db: State,
  edit tx: Tx,
  id: Text,
  outcome: CallResult,
  note: Note,
  call_back: Date? = none,
) {
  spec today = (old db).today(old tx.now).day_number()
  spec is_too_soon_or_late = call_back is some(day) and not (today < day.day_number() <= today + 60)
  claim fails == (not (old db).is_active(id) or is_too_soon_or_late)
  claim if succeeds { db.leads.row(id)?.call_back == call_back }

  // A call changes nothing that Compare or Costs is worked out from.
  claim has_same_figures(old db, db)

  lead = access.lead_to_change(db, user, id)
  if call_back is some(day) { check_call_back(day, db.today(tx.now)) }
  call = Call { outcome, note: note.trim(), call_back }
  history.note(edit db, edit tx, id, call.happening())
  db.leads.put(id, Lead { ..lead, call_back })
}

fn check_call_back(day: Date, today: Date) {
  if day <= today {
    fail calls.invalid("Choose a day after today, {dates.in_words(today)}.", field: "call_back")
  }

  if time.days_between(today, day) > 60 {
    fail calls.invalid("That's more than 60 days after today.", field: "call_back")
  }
}

fn describe(db: State, user: User, newcomer: Newcomer, today: Date) -> PersonToCall {
  proved require access.is_saved(db, newcomer)
  claim if db.is_whole() { succeeds }
  claim if succeeds { result.id == newcomer.id and is_true_of(db, result, today) }
  claim if succeeds and result.last_call is some(call) {
    call.happening.is_call() and history.is_saved(db, result.id, call)
  }

  Newcomer { id, lead, contact } = newcomer
  PersonToCall {
    id,
    details: newcomers.details_of(contact),
    source_name: access.source(db, user, lead.source_id()).name,
    days_left: days_left(lead, db.span, today),
    visits: lead.dates.visits.size,
    last_visit: lead.dates.visits.max(),
    last_call: history.newest_first(db, user, id).first_where(line => line.happening.is_call()),
    call_back: lead.call_back,
  }
}

// ## What the list has to show

spec fn times_listed(list: CallList, id: Str) -> Int {
  list.to_call.count(it => it.id == id) + list.called_or_waiting.count(it => it.id == id)
}

spec fn should_be_called(db: State, id: Str, today: Date) -> Bool {
  db.leads.row(id) is some(lead)
    and is_due(lead, db.span, db.notice, today)
    and db.contact_of(id)?.wants_no_calls == false
}

pub spec fn wants_peace(db: State, id: Str) -> Bool {
  db.contact_of(id)?.wants_no_calls == true
    or db.leads.row(id)?.dates.joined is not none
    or db.leads.row(id)?.dates.declined is not none
}

spec fn is_in_order(people: [PersonToCall]) -> Bool {
  every i in 1..people.size { people[i - 1].days_left <= people[i].days_left }
}

// The card has that person's own name, phone, email and day to call back, and the days that they
// really have left.
spec fn is_true_of(db: State, person: PersonToCall, today: Date) -> Bool {
  lead = db.leads.row(person.id) else return false
  contact = db.contact_of(person.id) else return false
  person.details.name == contact.name
    and person.details.phone == contact.phone
    and person.details.email == contact.email
    and person.call_back == lead.call_back
    and today.day_number() + person.days_left == lead.dates.first_contact.day_number() + db.span
}

spec fn was_called_on(db: State, id: Str, day: Date) -> Bool {
  any line: HistoryLine {
    history.is_saved(db, id, line)
      and (line.happening is :called(_, _) | :called_with_day(_, _, _))
      and db.today(line.at) == day
  }
}

// Whether all that differs is the histories and the days to call back.
spec fn has_same_figures(before: State, after: State) -> Bool {
  identical(after, State { ..before, leads: after.leads, history: after.history })
    and every id: Text {
      identical(
        after.leads.row(id).map(it => Lead { ..it, call_back: none }),
        before.leads.row(id).map(it => Lead { ..it, call_back: none }),
      )
    }
}
