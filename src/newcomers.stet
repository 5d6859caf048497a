// Entering a newcomer, and keeping their contact details right.
import calls { Edit }
import time { Date }
import unicode
import server/backend { Tx, User }
import ../share/details { Details, digits }
import ./access
import ./dates
import ./history
import ./lead { Contact, Lead, Timeline }
import ./state { State }

// `has_visited` is for someone whose first contact was a visit. Returns their id.
export mutation add(
  user: User,
  edit db: State,
  edit tx: Tx,
  details: Details,
  source_id: Text,
  first_contact: Date,
  has_visited: Bool,
) -> Text {
  source = access.source(db, user, source_id)
  if source.is_retired {
    fail calls.invalid("{source.name} has been retired. Choose another source.", field: "source_id")
  }

  dates.check_day(first_contact, db.today(tx.now))
  contact = as_contact(details)
  check_is_new(db, user, contact)

  id = tx.new_id()
  visits: List<Date> = if has_visited { [first_contact] } else { [] }
  db.leads.insert(id, Lead {
    entered_source_id: source_id,
    dates: Timeline { first_contact, visits },
  })

  db.contacts.insert(id, access.for_the_team(contact))
  history.note(edit db, edit tx, id, :entered(source.name))
  id
}

export mutation update(
  user: User,
  edit db: State,
  edit tx: Tx,
  id: Text,
  change: Edit<Details>,
) -> Details {
  saved = access.contact(db, user, id)
  contact = as_contact(change.over(details_of(saved)))

  // Putting another name on a record would change that person's source, so it has to show.
  if contact.name != saved.name {
    history.note(edit db, edit tx, id, :renamed(saved.name, contact.name))
  }

  if (Contact { ..contact, name: saved.name }) != saved {
    history.note(edit db, edit tx, id, :details_changed)
  }

  db.contacts.put(id, access.for_the_team(contact))
  details_of(contact)
}

pub fn details_of(contact: Contact) -> Details {
  Contact { name, phone, email, note, wants_no_calls } = contact
  Details { name, phone, email, note, wants_no_calls }
}

fn as_contact(typed: Details) -> Contact {
  Details { name, phone, email, note, wants_no_calls } = typed
  Contact {
    name: name.trim(),
    phone: phone.trim(),
    email: email.trim(),
    note: note.trim(),
    wants_no_calls,
  }
}

// Entering someone twice would count them twice, perhaps under another source.
fn check_is_new(db: State, user: User, contact: Contact) {
  for other in access.newcomers_where(db, user, lead => not lead.is_set_aside) {
    if is_same_person(contact, other.contact) {
      fail calls.invalid(
        "{other.contact.name} has already been entered, with the same phone or email.",
        field: "name",
      )
    }
  }
}

// A name isn't enough to go by, and nor is a number, which a family may share.
fn is_same_person(a: Contact, b: Contact) -> Bool {
  same_phone = not a.phone.is_empty() and digits(a.phone) == digits(b.phone)
  same_email = not a.email.is_empty() and a.email.equals_no_case_ascii(b.email)
  (same_phone or same_email) and unicode.name_key(a.name) == unicode.name_key(b.name)
}
