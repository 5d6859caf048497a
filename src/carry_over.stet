// What the entry that's kept takes from a duplicate that's set aside.
import calls
import time { Date }
import server/backend { Tx, User }
import ../share/happenings { Milestone, OtherEntry }
import ./access
import ./dates
import ./history
import ./lead { Contact, Lead, Timeline }
import ./state { State }

// Both histories name the other entry, even if there's nothing to take.
pub fn to_kept(user: User, edit db: State, edit tx: Tx, duplicate_id: Str, kept_id: Str) {
  if kept_id == duplicate_id { fail refusal("Choose another entry to keep.") }
  (kept, contact) = (access.lead(db, user, kept_id), access.contact(db, user, kept_id))
  if kept.is_set_aside {
    fail refusal("{contact.name} has been set aside. Choose another entry to keep.")
  }

  duplicate = access.contact(db, user, duplicate_id)
  history.note(edit db, edit tx, duplicate_id, :duplicate_of(OtherEntry {
    id: kept_id,
    name: contact.name,
  }))

  history.note(edit db, edit tx, kept_id, :kept_over(OtherEntry {
    id: duplicate_id,
    name: duplicate.name,
  }))

  decisions = access.lead(db, user, duplicate_id).dates
  if decisions.declined is some(day) and kept.dates.status() is :undecided {
    take_date(user, edit db, edit tx, kept_id, :declined, day)
  }

  if decisions.joined is some(day) and kept.dates.joined is none {
    take_date(user, edit db, edit tx, kept_id, :joined, day)
  }

  if duplicate.wants_no_calls and not contact.wants_no_calls {
    db.contacts.put(kept_id, access.for_the_team(Contact { ..contact, wants_no_calls: true }))
    history.note(edit db, edit tx, kept_id, :took_no_calls)
  }
}

fn take_date(
  user: User,
  edit db: State,
  edit tx: Tx,
  kept_id: Str,
  milestone: Milestone,
  day: Date,
) {
  var kept = access.lead_to_change(db, user, kept_id)
  dates.add_to(edit kept.dates, milestone, day, db.today(tx.now)) catch e {
    fail refusal(
      "The kept entry can't be marked as {milestone.name} on {dates.in_words(day)}. {e.message}"
    )
  }

  db.leads.put(kept_id, kept)
  history.note(edit db, edit tx, kept_id, :took_date(milestone, day))
}

fn refusal(message: Str) -> calls.CallError { calls.invalid(message, field: "kept_id") }

// ## What has to be carried over

pub spec fn has_taken(before: State, after: State, duplicate_id: Str, kept_id: Str) -> Bool {
  duplicate = before.leads.row(duplicate_id)?.dates else return false
  kept = before.leads.row(kept_id) else return false
  contact = before.contact_of(kept_id) else return false
  wants_no_calls = contact.wants_no_calls or before.contact_of(duplicate_id)?.wants_no_calls == true
  after.leads.row(kept_id) == some(Lead { ..kept, dates: with_decisions(kept.dates, duplicate) })
    and after.contact_of(kept_id) == some(Contact { ..contact, wants_no_calls })
}

pub spec fn may_keep(db: State, duplicate_id: Str, kept_id: Str, today: Date) -> Bool {
  duplicate = db.leads.row(duplicate_id)?.dates else return false
  kept = db.leads.row(kept_id) else return false
  (own, merged) = (kept.dates, with_decisions(kept.dates, duplicate))
  takes_bad_decline =
    own.declined is none and merged.declined is some(declined) and not fits(own, declined, today)
  takes_bad_join = own.joined is none
    and merged.joined is some(joined)
    and (not fits(own, joined, today) or joined < (merged.declined else joined))
  kept_id != duplicate_id and not kept.is_set_aside and not takes_bad_decline and not takes_bad_join
}

spec fn with_decisions(own: Timeline, duplicate: Timeline) -> Timeline {
  if own.joined is not none { return own }
  Timeline { ..own, declined: own.declined else duplicate.declined, joined: duplicate.joined }
}

spec fn fits(own: Timeline, day: Date, today: Date) -> Bool {
  own.first_contact <= day <= today and day.year >= 2000
}
