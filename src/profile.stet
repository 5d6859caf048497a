// Everything that's shown on one newcomer's page.
import time { Date }
import server/backend { Now, User }
import ../share/details { Details }
import ../share/happenings { Milestone, Status }
import ../share/spans { Span, Standing }
import ./access
import ./cohort
import ./corrections { SavedSource, ShownCorrection }
import ./history { HistoryLine }
import ./lead { Timeline }
import ./newcomers
import ./state { State }

pub data Step { milestone: Milestone, day: Date, age: Int }

pub data Profile {
  id: Text,
  details: Details,
  source: SavedSource,
  source_name: Text,
  corrections: List<ShownCorrection>,
  may_correct: Bool,
  is_set_aside: Bool,
  first_contact: Date,
  steps: List<Step>,
  status: Status,
  age: Int,
  span: Span,
  standing: Standing,
  today: Date,
  history: List<HistoryLine>,
}

export query of(user: User, db: State, now: Now, id: Text) -> Profile {
  claim if db.is_whole() { succeeds == (db.leads.row(id) is not none) }

  // Whoever is asking gets the corrected source, and each correction that led to it.
  claim if succeeds {
    db.leads.row(id) is some(saved)
      and db.sources.row(saved.source_id())?.name == result.source_name
      and corrections.is_trail_of(db, result.corrections, saved)
  }

  // The front desk may change a name or a date, so the page mustn't hide that they did.
  claim if succeeds { history.misses_nothing(db, id, result.history) }
  claim if succeeds {
    every line in result.history { history.is_saved(db, id, line) }
  }

  // The page says that they count just as the comparison counts them.
  claim if succeeds {
    db.leads.row(id) is some(saved)
      and result.standing == cohort.standing(saved, db.span, db.today(now))
  }

  lead = access.lead(db, user, id)
  today = db.today(now)
  Profile {
    id,
    details: newcomers.details_of(access.contact(db, user, id)),
    source: SavedSource(id, lead),
    source_name: access.source(db, user, lead.source_id()).name,
    corrections: corrections.trail(db, user, lead),
    may_correct: access.is_owner(user),
    is_set_aside: lead.is_set_aside,
    first_contact: lead.dates.first_contact,
    steps: steps(lead.dates),
    status: lead.dates.status(),
    age: lead.dates.age_on(today),
    span: db.span,
    standing: cohort.standing(lead, db.span, today),
    today,
    history: history.newest_first(db, user, id),
  }
}

fn steps(dates: Timeline) -> List<Step> {
  var found = dates.visits.map(day => (Milestone.visited, day))
  if dates.declined is some(day) { found.push((:declined, day)) }
  if dates.joined is some(day) { found.push((:joined, day)) }
  found
    .map(((milestone, day)) => Step { milestone, day, age: dates.age_on(day) })
    .sorted_by(step => step.age)
}
