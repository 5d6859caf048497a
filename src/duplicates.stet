// Someone who had two entries would be counted twice, perhaps under two sources.
import calls
import server/backend { User }
import ./access
import ./lead { Contact }
import ./state { State }

// Refuses to have the entry `id` counted as `contact`, if that would give someone a second entry.
// `was` is who it's counted as so far. Two entries that are already alike can still be edited,
// since either may have to be marked as not to be called.
pub fn refuse_new(db: State, user: User, id: Str, contact: Contact, was: Contact? = none) {
  for other_id in access.ids_where(db, user, other => contact.is_same_person(other)) {
    if other_id == id or not db.is_active(other_id) { continue }
    other = access.contact(db, user, other_id)
    if was is some(earlier) and earlier.is_same_person(other) { continue }
    fail calls.invalid(
      "{other.name} has already been entered, with the same phone or email.",
      field: "name",
    )
  }
}
