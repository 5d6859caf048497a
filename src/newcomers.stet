// Entering a newcomer, and keeping their contact details right.
import calls { Edit }
import time { Date }
import server/backend { Tx, User }
import ../share/details { Details }
import ./access
import ./dates
import ./duplicates
import ./history
import ./lead { Contact, Lead, Timeline }
import ./state { State }

// `has_visited` is for someone whose first contact was a visit. Returns their id.
export mutation add(
  user: User,
  edit db: State,
  edit tx: Tx,
  details: Details,
  source_id: Text,
  first_contact: Date,
  has_visited: Bool,
) -> Text {
  source = access.source(db, user, source_id)
  if source.is_retired {
    fail calls.invalid("{source.name} has been retired. Choose another source.", field: "source_id")
  }

  dates.check_day(first_contact, db.today(tx.now))
  (id, contact) = (tx.new_id(), as_contact(details))
  duplicates.refuse_new(db, user, id, contact)

  visits: List<Date> = if has_visited { [first_contact] } else { [] }
  db.leads.insert(id, Lead {
    entered_source_id: source_id,
    dates: Timeline { first_contact, visits },
  })

  db.contacts.insert(id, access.for_the_team(contact))
  history.note(edit db, edit tx, id, :entered(source.name))
  id
}

export mutation update(
  user: User,
  edit db: State,
  edit tx: Tx,
  id: Text,
  change: Edit<Details>,
) -> Details {
  saved = access.contact(db, user, id)
  contact = as_contact(change.over(details_of(saved)))
  if db.is_active(id) {
    duplicates.refuse_new(db, user, id, contact, was: saved)
  } else if contact.wants_no_calls and not saved.wants_no_calls {
    fail calls.invalid(
      "This entry is set aside. Record the request not to be called on the entry that's in use, or have an owner bring this one back."
    )
  }

  // Putting another name on a record would change that person's source, so it has to show.
  if contact.name != saved.name {
    history.note(edit db, edit tx, id, :renamed(saved.name, contact.name))
  }

  if (Contact { ..contact, name: saved.name }) != saved {
    history.note(edit db, edit tx, id, :details_changed)
  }

  db.contacts.put(id, access.for_the_team(contact))
  details_of(contact)
}

pub fn details_of(contact: Contact) -> Details {
  Contact { name, phone, email, note, wants_no_calls } = contact
  Details { name, phone, email, note, wants_no_calls }
}

fn as_contact(typed: Details) -> Contact {
  Details { name, phone, email, note, wants_no_calls } = typed
  Contact {
    name: name.trim(),
    phone: phone.trim(),
    email: email.trim(),
    note: note.trim(),
    wants_no_calls,
  }
}
