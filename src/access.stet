// Who may see and do what. Everyone who can sign in works at the studio and shares its records, so
// a function here that takes a User and doesn't test it is open to the whole team.
import calls
import server/backend { User }
import ./roles { Role }
import ./source { Source }
import ./state { State }

pub table OwnerAction | words: Str {
  manage_sources      | "change the list of sources"
  change_settings     | "change the settings"
}

pub fn is_owner(user: User) -> Bool { user.role >= Role.owner.rank() }

pub fn permit(user: User, action: OwnerAction) {
  claim succeeds == (user.role >= Role.owner.rank())

  if not is_owner(user) { fail calls.forbidden("Only the owner can {action.words}.") }
}

// ## Sources

pub fn sources(db: State, _user: User) -> Map<Text, Source> { db.sources.all().to_map() }

pub fn source_to_change(db: State, user: User, id: Str) -> Source {
  permit(user, :manage_sources)
  db.sources.get(id) else fail calls.not_found("There's no such source.")
}
