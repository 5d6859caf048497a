// The owner's list of the ways that people hear of the studio.
import calls { Edit }
import unicode
import extra/text_order
import server/backend { Tx, User }
import ./access
import ./names
import ./source { Source }
import ./state { State }

pub type SourceName = source.SourceName

pub data ListedSource { key id: Text, name: SourceName, former_names: List<Text>, is_retired: Bool }

// Lists them in alphabetical order, with the retired ones last.
export query list(user: User, db: State) -> List<ListedSource> {
  var listed = access.sources(db, user).map((id, saved) => ListedSource {
    id,
    name: saved.name,
    former_names: saved.former_names,
    is_retired: saved.is_retired,
  })

  text_order.sort_by(edit listed, it => it.name)
  listed.sort_by(it => it.is_retired)
  listed
}

export mutation add(user: User, edit db: State, edit tx: Tx, name: SourceName) -> Text {
  access.permit(user, :manage_sources)
  id = tx.new_id()
  db.sources.insert(id, Source { name: free_name(db, user, id, name) })
  id
}

export mutation rename(user: User, edit db: State, id: Text, name: Edit<SourceName>) -> SourceName {
  var saved = access.source_to_change(db, user, id)
  new_name = free_name(db, user, id, name.over(saved.name))
  if new_name != saved.name {
    saved.former_names.push(saved.name)
    saved.name = new_name
    db.sources.put(id, saved)
  }

  new_name
}

export mutation set_retired(user: User, edit db: State, id: Text, is_retired: Bool) {
  db.sources.put(id, Source { ..access.source_to_change(db, user, id), is_retired })
}

// Returns the name without the spaces around it, unless a source other than `id` has it.
fn free_name(db: State, user: User, id: Str, typed: Str) -> SourceName {
  name = SourceName.of(unicode.trim(typed)) else fail calls.invalid("Enter a name.", field: "name")
  for other_id, other in access.sources(db, user) {
    if other_id != id and names.key(other.name) == names.key(name) {
      fail calls.invalid("There's already a source called {other.name}.", field: "name")
    }
  }

  name
}
