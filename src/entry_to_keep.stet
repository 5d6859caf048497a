// Finds the entry that an owner might keep in place of a duplicate.
import server/backend { User }
import ./access
import ./newcomer_table { ListedNewcomer, listed }
import ./search { Search }
import ./state { State }

pub data Candidate { listed: ListedNewcomer, email: Text }

const most_candidates = 100  // A list to pick from draws all of its options.

// The entries that could be kept if the entry `id` were set aside. The shortest names come first,
// so that Al isn't crowded out by every Sally.
pub fn candidates(db: State, user: User, id: Str, typed: Str) -> List<Candidate> {
  sought = Search(typed)
  var found = access.newcomers_where(db, user, lead => not lead.is_set_aside)
  found.retain(it => it.id != id and sought.finds(it.contact))
  found.sort_by(it => it.contact.name.size)
  found.truncate(most_candidates)
  found.map(it => Candidate { listed: listed(db, user, it), email: it.contact.email })
}
