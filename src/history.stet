// Each newcomer's history, which says who did what to their record.
import server/backend { Tx, User }
import ../share/happenings { Happening }
import ./access
import ./account
import ./lead { Entry }
import ./state { State }

pub data HistoryLine { happening: Happening, author: Text, at: Moment }

pub fn note(edit db: State, edit tx: Tx, lead_id: Str, take happening: Happening) {
  entry = Entry { happening, author_id: tx.user_id, at: tx.now }
  db.history.insert((lead_id, tx.new_id()), access.for_the_team(entry))
}

pub fn newest_first(db: State, user: User, lead_id: Str) -> List<HistoryLine> {
  claim every line in result { is_saved(db, lead_id, line) }
  claim misses_nothing(db, lead_id, result)

  access.history(db, user, lead_id).reversed().map(entry => HistoryLine {
    happening: entry.happening,
    author: account.name_of(db, entry.author_id),
    at: entry.at,
  })
}

// Whether this newcomer's history has such a line, by that author and at that time.
pub spec fn is_saved(db: State, lead_id: Str, line: HistoryLine) -> Bool {
  any entry: Entry {
    db.has_in_history(lead_id, entry)
      and line.happening == entry.happening
      and line.author == (db.names.row(entry.author_id) else "")
      and line.at == entry.at
  }
}

pub spec fn misses_nothing(db: State, lead_id: Str, lines: [HistoryLine]) -> Bool {
  every entry: Entry {
    if db.has_in_history(lead_id, entry) {
      any line in lines { line.happening == entry.happening and line.at == entry.at }
    }
  }
}
