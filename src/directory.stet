// The three queries that look people up. A query's address comes from its file's name, so they stay
// together here, and each has its work done in a file of its own.
import extra/data_table { Query, ServerPage }
import server/backend { User }
import ./entry_to_keep { Candidate }
import ./newcomer_table { ListedNewcomer }
import ./state { State }
import ./suggestions { Suggestions }

export query page(user: User, db: State, query: Query) -> ServerPage<ListedNewcomer> {
  query.page_of(newcomer_table.matching_rows(db, user, query))
}

export query suggest(user: User, db: State, name: Text) -> Suggestions {
  claim if succeeds { suggestions.misses_no_namesake(db, result, name) }

  suggestions.for_name(db, user, name)
}

export query could_keep(user: User, db: State, id: Text, search: Text) -> List<Candidate> {
  entry_to_keep.candidates(db, user, id, search)
}
