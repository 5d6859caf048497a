// What the entry that's kept takes from a duplicate that's set aside.
import time { Date }
import ./lead { Contact, Lead, Timeline }
import ./state { State }

// ## What has to be carried over

pub spec fn has_taken(before: State, after: State, duplicate_id: Str, kept_id: Str) -> Bool {
  duplicate = before.leads.row(duplicate_id)?.dates else return false
  kept = before.leads.row(kept_id) else return false
  contact = before.contact_of(kept_id) else return false
  wants_no_calls = contact.wants_no_calls or before.contact_of(duplicate_id)?.wants_no_calls == true
  after.leads.row(kept_id) == some(Lead { ..kept, dates: with_decisions(kept.dates, duplicate) })
    and after.contact_of(kept_id) == some(Contact { ..contact, wants_no_calls })
}

pub spec fn may_keep(db: State, duplicate_id: Str, kept_id: Str, today: Date) -> Bool {
  duplicate = db.leads.row(duplicate_id)?.dates else return false
  kept = db.leads.row(kept_id) else return false
  (own, merged) = (kept.dates, with_decisions(kept.dates, duplicate))
  takes_bad_decline =
    own.declined is none and merged.declined is some(declined) and not fits(own, declined, today)
  takes_bad_join = own.joined is none
    and merged.joined is some(joined)
    and (not fits(own, joined, today) or joined < (merged.declined else joined))
  kept_id != duplicate_id and not kept.is_set_aside and not takes_bad_decline and not takes_bad_join
}

spec fn with_decisions(own: Timeline, duplicate: Timeline) -> Timeline {
  if own.joined is not none { return own }
  Timeline { ..own, declined: own.declined else duplicate.declined, joined: duplicate.joined }
}

spec fn fits(own: Timeline, day: Date, today: Date) -> Bool {
  own.first_contact <= day <= today and day.year >= 2000
}
