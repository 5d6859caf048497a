// What `State.rules` asks about each change, given the State as it was before and after. The
// sections are in the same order there.
import time { Date }
import server/private_rows { Reader }
import server/saved_state { Tx }
import ../share/happenings { Happening }
import ./expense { Expense }
import ./lead { Contact, Lead, Timeline }
import ./state { State }

// ## The settings

pub fn same_settings(before: State, after: State) -> Bool {
  after.span == before.span and after.notice == before.notice and after.zone == before.zone
}

// ## Rows that have to be there

pub fn nothing_deleted(before: State, after: State) -> Bool {
  after.sources.all_changes(before.sources, (_, _, source) => source is not none)
    and after.leads.all_changes(before.leads, (_, _, lead) => lead is not none)
    and after.contacts.all_changes(before.contacts, (_, _, contact) => contact is not none)
}

// Since nothing is deleted, only what's new in a lead has to be looked up.
pub fn rows_are_whole(before: State, after: State) -> Bool {
  nothing_deleted(before, after) and after.leads.all_changes(before.leads, (id, was, new_lead) => {
    lead = new_lead else return true
    (was is not none or after.contacts.has(id))
      and (was?.entered_source_id == lead.entered_source_id
        or after.sources.has(lead.entered_source_id))
      and lead.corrections.all(
        it => after.sources.has(it.source_id) or was?.corrections.has(it) == true
      )
  })
}

// ## Sources and corrections

pub fn same_source_list(before: State, after: State) -> Bool {
  after.sources.all_changes(before.sources, (_, _, _) => false)
}

// A source's former names are all those that it has had, in order, and no others.
pub fn former_names_stay(before: State, after: State) -> Bool {
  after.sources.all_changes(before.sources, (_, old_source, new_source) => {
    source = new_source else return false
    was = old_source else return source.former_names.is_empty()
    if source.name == was.name { return source.former_names == was.former_names }
    source.former_names == was.former_names + [was.name]
  })
}

// A correction may choose a retired source, since that may be where someone really came from.
pub fn sources_are_listed(before: State, after: State) -> Bool {
  is_offered = after.leads.all_new_values(
    before.leads,
    lead => lead.entered_source_id,
    id => after.sources.get(id) is some(source) and not source.is_retired,
  )
  is_offered
    and after.leads.all_new_values(
      before.leads,
      lead => lead.source_id(),
      id => after.sources.has(id),
    )
}

pub fn no_source_corrected(before: State, after: State) -> Bool {
  after.leads.all_changes(before.leads, (_, old_lead, new_lead) => {
    was = old_lead else return true
    new_lead is some(lead)
      and lead.source_id() == was.source_id()
      and lead.corrections.size == was.corrections.size
  })
}

pub fn corrections_stay(before: State, after: State, tx: Tx) -> Bool {
  after.leads.all_changes(before.leads, (_, old_lead, new_lead) => {
    lead = new_lead else return false
    was = old_lead else return lead.corrections.is_empty()
    keeps_trail(was, lead, tx)
  })
}

// All that can happen to a source's trail is one more correction, which says who made it and when.
fn keeps_trail(was: Lead, lead: Lead, tx: Tx) -> Bool {
  if lead.entered_source_id != was.entered_source_id { return false }
  if lead.corrections == was.corrections { return true }
  added = lead.corrections.last() else return false
  lead.corrections[..lead.corrections.size - 1] == was.corrections
    and added.author_id == tx.user_id
    and added.at == tx.now
}

// ## Dates

// A new lead's dates are in order, and every change leaves them so.
pub fn dates_are_in_order(before: State, after: State) -> Bool {
  after.leads.all_changes(before.leads, (_, was, lead) => {
    was?.dates.are_in_order() == false or lead?.dates.are_in_order() != false
  })
}

pub fn dates_have_come(before: State, after: State, now: Moment) -> Bool {
  today = before.today(now)
  after.leads.all_changes(before.leads, (_, was, new_lead) => {
    lead = new_lead else return true
    lead.dates.have_come(today, was?.dates else Timeline { first_contact: today })
  })
}

pub fn decisions_stand(before: State, after: State) -> Bool {
  after.leads.all_changes(before.leads, (_, was, lead) => {
    not is_overwritten(was?.dates.joined, lead?.dates.joined)
      and not is_overwritten(was?.dates.declined, lead?.dates.declined)
  })
}

fn is_overwritten(was: Date?, day: Date?) -> Bool {
  was is not none and day is not none and day != was
}

// ## Setting aside

pub fn same_entries_set_aside(before: State, after: State) -> Bool {
  after.leads.all_changes(before.leads, (_, was, lead) => {
    (lead?.is_set_aside else false) == (was?.is_set_aside else false)
  })
}

// It can be brought back, but its dates and its source can't change until then.
pub fn frozen_while_set_aside(before: State, after: State) -> Bool {
  after.leads.all_changes(before.leads, (_, old_lead, new_lead) => {
    (some(was), some(lead)) = (old_lead, new_lead) else return true
    not was.is_set_aside or (lead.dates == was.dates and lead.corrections == was.corrections)
  })
}

// The call list never looks at an entry that's set aside, so a request not to be called would stop
// no calls there.
pub fn no_new_request_while_set_aside(before: State, after: State, reader: Reader) -> Bool {
  after.contacts.all_changes(before.contacts, (id, old_row, new_row) => {
    had_asked = old_row is some(was) and was.read(reader)?.wants_no_calls == true
    has_asked = new_row is some(stored) and stored.read(reader)?.wants_no_calls == true
    had_asked or not has_asked or after.leads.get(id)?.is_set_aside != true
  })
}

// ## Duplicates

// An entry can become a duplicate by starting to count, or by an edit while it counts. Two that
// were already alike are let be.
pub fn no_new_duplicates(before: State, after: State, reader: Reader) -> Bool {
  after.leads.all_changes(before.leads, (id, _, _) => {
    before.is_active(id) or gains_no_twin(before, after, reader, id)
  })
    and after.contacts.all_changes(before.contacts, (id, _, _) => {
      not before.is_active(id) or gains_no_twin(before, after, reader, id)
    })
}

fn gains_no_twin(before: State, after: State, reader: Reader, id: Str) -> Bool {
  claim result == every other_id: Text {
    if are_twins(after, reader, id, other_id) { are_twins(before, reader, id, other_id) }
  }

  contact = active_contact(after, reader, id) else return true
  for row in after.contacts.all() {
    invariant every seen: Text {
      if not _rest.rows_left().has(seen) and are_twins(after, reader, id, seen) {
        are_twins(before, reader, id, seen)
      }
    }

    (other_id, stored) = (row.key(), row.value())
    is_alike = stored.read(reader) is some(other) and contact.is_same_person(other)
    if is_alike
        and are_twins(after, reader, id, other_id)
        and not are_twins(before, reader, id, other_id) {
      return false
    }
  }

  true
}

fn are_twins(db: State, reader: Reader, id: Str, other_id: Str) -> Bool {
  id != other_id
    and active_contact(db, reader, id) is some(contact)
    and active_contact(db, reader, other_id) is some(other)
    and contact.is_same_person(other)
}

fn active_contact(db: State, reader: Reader, id: Str) -> Contact? {
  stored = try db.contacts.get(id)
  if db.is_active(id) { stored.read(reader) } else { none }
}

// ## The history

pub fn history_only_grows(before: State, after: State) -> Bool {
  after.history.all_old_rows(before.history, _ => false)
}

pub fn history_is_signed(before: State, after: State, reader: Reader, tx: Tx) -> Bool {
  after.history.all_changes(before.history, (_, _, new_line) => {
    stored = new_line else return true
    stored.read(reader) is some(line) and line.author_id == tx.user_id and line.at == tx.now
  })
}

pub fn dates_and_setting_aside_are_noted(before: State, after: State) -> Bool {
  after.leads.all_changes(before.leads, (id, was, lead) => {
    (lead?.dates == was?.dates and lead?.is_set_aside == was?.is_set_aside)
      or after.history.count_under(id) > before.history.count_under(id)
  })
}

// A new name needs a line that gives both names, and any other edit a line of its own.
pub fn details_are_noted(before: State, after: State, reader: Reader) -> Bool {
  after.contacts.all_changes(before.contacts, (id, old_row, new_row) => {
    (some(old_contact), some(new_contact)) = (old_row, new_row) else return true
    was = old_contact.read(reader) else return false
    contact = new_contact.read(reader) else return false
    same_details = (Contact { ..contact, name: was.name }) == was
    only_stops_calls = contact == (Contact { ..was, wants_no_calls: true })
    (contact.name == was.name
        or adds_line(before, after, reader, id, it => it == :renamed(was.name, contact.name)))
      and (same_details
        or adds_line(before, after, reader, id, it => it is :details_changed)
        or (only_stops_calls and adds_line(before, after, reader, id, it => it is :took_no_calls)))
  })
}

// Whether the change adds a line that's wanted to this newcomer's history.
fn adds_line(
  before: State,
  after: State,
  reader: Reader,
  id: Str,
  is_wanted: fn(Happening) -> Bool,
) -> Bool {
  claim result == any key: (Text, Text) {
    key.0 == id
      and before.history.row(key) is none
      and after.history.row(key) is some(stored)
      and stored.read(reader) is some(line)
      and is_wanted(line.happening)
  }

  after.history.all().under(id).keys().any(key => {
    not before.history.has(key)
      and after.history.get(key) is some(stored)
      and stored.read(reader) is some(line)
      and is_wanted(line.happening)
  })
}

// ## Calls

// Each new call sets the day to call back, or clears it, and nothing else changes that day.
pub fn calls_give_the_day(before: State, after: State, reader: Reader, now: Moment) -> Bool {
  follows_calls = after.history.all_changes(before.history, (key, _, new_line) => {
    stored = new_line else return true
    line = stored.read(reader) else return false
    call = line.happening.call() else return true
    after.leads.get(key.0)?.call_back == call.call_back
  })

  follows_calls and after.leads.all_changes(before.leads, (id, was, lead) => {
    if lead?.call_back == was?.call_back { return true }
    days_ahead = (lead?.call_back).map(day => time.days_between(before.today(now), day))
    (days_ahead is none | some(1..=60)) and adds_line(before, after, reader, id, it => it.is_call())
  })
}

// ## Expenses

pub fn same_expenses(before: State, after: State) -> Bool {
  after.expenses.all_changes(before.expenses, (_, _, _) => false)
}

pub fn expenses_stay(before: State, after: State, reader: Reader, tx: Tx) -> Bool {
  after.expenses.all_changes(before.expenses, (_, old_row, new_row) => {
    stored = new_row else return false
    saved = stored.read(reader) else return false
    if old_row is some(was_stored) {
      return was_stored.read(reader) is some(was) and only_voids(was, saved, tx)
    }

    saved.author_id == tx.user_id
      and saved.at == tx.now
      and saved.voiding is none
      and time.days_between(before.today(tx.now), saved.last_day) <= 366
  })
}

// All that can happen to an expense is one voiding, which says who did it, when and why.
fn only_voids(was: Expense, saved: Expense, tx: Tx) -> Bool {
  voiding = saved.voiding else return false
  was == (Expense { ..saved, voiding: none })
    and voiding.author_id == tx.user_id
    and voiding.at == tx.now
    and not voiding.reason.is_blank()
}

// Since no source is deleted, only a source that's new to an expense has to be looked up.
pub fn paid_sources_are_listed(before: State, after: State, reader: Reader) -> Bool {
  after.expenses.all_changes(before.expenses, (_, old_row, new_row) => {
    stored = new_row else return true
    saved = stored.read(reader) else return false
    after.sources.has(saved.source_id)
      or (old_row is some(was) and was.read(reader)?.source_id == saved.source_id)
  })
}
