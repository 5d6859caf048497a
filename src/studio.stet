// What the owner decides for the whole studio: the span, when calls begin, and the time zone.
import calls { Edit }
import time { Date }
import tzdata
import server/backend { Now, User }
import ../share/spans { Span }
import ./access
import ./state { State }

pub data Timing { span: Span, notice: Span }

fn Timing.new(db: State) -> Timing { Timing { span: db.span, notice: db.notice } }

// `zone` is none until the owner has chosen one.
pub data Studio { timing: Timing, zone: Text?, today: Date }

export query current(_user: User, db: State, now: Now) -> Studio {
  Studio { timing: Timing(db), zone: db.zone, today: db.today(now) }
}

export query zones(_user: User) -> List<Text> { tzdata.names().sorted() }

export mutation set_timing(user: User, edit db: State, timing: Edit<Timing>) -> Timing {
  access.permit(user, :change_settings)
  chosen = timing.over(Timing(db))
  db.span = chosen.span
  db.notice = chosen.notice
  chosen
}

export mutation set_zone(user: User, edit db: State, zone: Edit<Text?>) -> Text? {
  access.permit(user, :change_settings)
  name = zone.over(db.zone) else ""
  if tzdata.load(name) is none { fail calls.invalid("Choose a time zone from the list.") }
  db.zone = name
  db.zone
}
