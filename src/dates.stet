// The days on which a newcomer first got in touch, visited, joined or declined.
import calls { Edit }
import time { Date }
import zone
import server/backend { Tx, User }
import ../share/happenings { Milestone }
import ./access
import ./history
import ./lead { Timeline }
import ./state { State }

export mutation record(
  user: User,
  edit db: State,
  edit tx: Tx,
  id: Text,
  milestone: Milestone,
  day: Date,
) {
  var lead = access.lead_to_change(db, user, id)
  add_to(edit lead.dates, milestone, day, db.today(tx.now))
  db.leads.put(id, lead)
  history.note(edit db, edit tx, id, :recorded(milestone, day))
}

// Fails if the rules for dates refuse that day.
pub fn add_to(edit dates: Timeline, milestone: Milestone, day: Date, today: Date) {
  check_day(day, today)
  if day < dates.first_contact {
    fail calls.invalid("That's before their first contact, on {in_words(dates.first_contact)}.")
  }

  if clash(dates, milestone, day) is some(reason) { fail calls.invalid(reason) }
  match milestone {
    :visited => dates.visits.push(day)
    :joined => dates.joined = day
    :declined => dates.declined = day
  }
}

// A saved date is never overwritten, since whoever is typing may not have seen it.
fn clash(dates: Timeline, milestone: Milestone, day: Date) -> Text? {
  match (milestone, dates.joined, dates.declined) {
    (:visited, _, _) if dates.visits.has(day) => "That day's visit has already been recorded."
    (:joined | :declined, some(joined), _) => "They already joined, on {in_words(joined)}."
    (:declined, _, some(declined)) => "They already declined, on {in_words(declined)}."
    (:joined, _, some(declined)) if day < declined =>
      "They declined after that, on {in_words(declined)}. If they didn't, remove that first."
    else => none
  }
}

// This takes the day too, so that a screen that's out of date can't remove a newer date.
export mutation take_back(
  user: User,
  edit db: State,
  edit tx: Tx,
  id: Text,
  milestone: Milestone,
  day: Date,
) {
  var lead = access.lead_to_change(db, user, id)
  match milestone {
    :visited if lead.dates.visits.has(day) => lead.dates.visits.retain(visit => visit != day)
    :joined if lead.dates.joined == day => lead.dates.joined = none
    :declined if lead.dates.declined == day => lead.dates.declined = none
    else => fail calls.invalid("Someone has already removed that date.")
  }

  db.leads.put(id, lead)
  history.note(edit db, edit tx, id, :taken_back(milestone, day))
}

export mutation move_first_contact(
  user: User,
  edit db: State,
  edit tx: Tx,
  id: Text,
  change: Edit<Date>,
) -> Date {
  var lead = access.lead_to_change(db, user, id)
  was = lead.dates.first_contact
  day = change.over(was)
  if day == was { return day }

  check_day(day, db.today(tx.now))
  lead.dates.first_contact = day
  if not lead.dates.are_in_order() {
    fail calls.invalid("They visited, joined or declined before that day.")
  }

  db.leads.put(id, lead)
  history.note(edit db, edit tx, id, :first_contact_moved(was, day))
  day
}

pub fn check_day(day: Date, today: Date) {
  if day > today { fail calls.invalid("That day hasn't come yet.") }

  // A date field reads a year that's typed as "27" as the year 27.
  if day.year < 2000 { fail calls.invalid("That's too long ago. Check the year.") }
}

pub fn in_words(day: Date) -> Text { zone.format("%b %-d, %Y", day.start_of_day()) }
