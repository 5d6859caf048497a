// Someone who had two entries would be counted twice, perhaps under two sources.
import calls
import server/backend { User }
import ./access
import ./lead { Contact }
import ./state { State }

// Refuses to have the entry `id` counted as `contact`, if that would give someone a second entry.
// `was` is who it's counted as so far. Two entries that are already alike can still be edited,
// since either may have to be marked as not to be called.
pub fn refuse_new(db: State, user: User, id: Str, contact: Contact, was: Contact? = none) {
  claim succeeds == every other_id: Text { not would_duplicate(db, id, contact, was, other_id) }

  for other_id in access.ids_where(db, user, other => contact.is_same_person(other)) {
    if other_id == id or not db.is_active(other_id) { continue }
    other = access.contact(db, user, other_id)
    if was is some(earlier) and earlier.is_same_person(other) { continue }
    fail calls.invalid(
      "{other.name} has already been entered, with the same phone or email.",
      field: "name",
    )
  }
}

spec fn would_duplicate(
  db: State,
  id: Str,
  contact: Contact,
  was: Contact?,
  other_id: Str,
) -> Bool {
  other = db.contact_of(other_id) else return false
  were_alike = was is some(earlier) and earlier.is_same_person(other)
  other_id != id and db.is_active(other_id) and contact.is_same_person(other) and not were_alike
}
