// Everything that's shown on one newcomer's page.
import time { Date }
import server/backend { Now, User }
import ../share/details { Details }
import ./access
import ./history { HistoryLine }
import ./newcomers
import ./state { State }

pub data Profile {
  id: Text,
  details: Details,
  source_name: Text,
  first_contact: Date,
  today: Date,
  history: List<HistoryLine>,
}

export query of(user: User, db: State, now: Now, id: Text) -> Profile {
  lead = access.lead(db, user, id)
  Profile {
    id,
    details: newcomers.details_of(access.contact(db, user, id)),
    source_name: access.source(db, user, lead.source_id()).name,
    first_contact: lead.dates.first_contact,
    today: db.today(now),
    history: history.newest_first(db, user, id),
  }
}
