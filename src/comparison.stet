// The sources side by side, each judged by its people at the same age.
import fields
import time { Date }
import server/backend { Now, User }
import ../share/spans { Period, Span, Standing }
import ./access
import ./cohort { Tally }
import ./lead { Lead }
import ./shares { Share }
import ./state { State }

// With fewer people than this counted, a share says more about luck than about the source.
const enough_people = 10

// `share` is none while nobody is old enough to count.
pub data SourceFigures {
  key id: Text,
  number: Int,  // This never changes, so nor does the source's color in the chart.
  name: Text,
  is_retired: Bool,
  tally: Tally,
  share: Share?,
  has_enough: Bool,
  percent_by_day: List<Int>,
}

pub SourceFigures is fields.Fields

// Those whose first contact was after `cutoff` are too new to count.
pub data Comparison {
  span: Span,
  cutoff: Date,
  overall: Tally,
  overall_share: Share?,
  sources: List<SourceFigures>,
  corrected_people: Int,
}

// This uses the studio's span unless it's given another to try.
export query of_sources(
  user: User,
  db: State,
  now: Now,
  tried_span: Span?,
  period: Period,
) -> Comparison {
  (span, today) = (tried_span else db.span, db.today(now))
  leads = access.leads(db, user).filter(lead => is_in(lead, period, today))
  overall = cohort.tally(leads, span, today)
  Comparison {
    span,
    cutoff: today.plus_days(-span) else panic("today is far from the calendar's start"),
    overall,
    overall_share: shares.of(overall.joined, overall.counted),
    sources: best_first(by_source(db, user, leads, span, today)),
    corrected_people: leads.count(lead => not lead.corrections.is_empty()),
  }
}

fn is_in(lead: Lead, period: Period, today: Date) -> Bool {
  if lead.is_set_aside { return false }
  months = period.months else return true
  today.plus_months(-months) is some(start) and lead.dates.first_contact >= start
}

fn by_source(db: State, user: User, leads: [Lead], span: Span, today: Date) -> List<SourceFigures> {
  var figures = List<SourceFigures>()
  sources = access.sources(db, user)
  for number, id in sources.keys() {
    source = sources[id]
    its_leads = leads.filter(lead => lead.source_id() == id)
    if source.is_retired and its_leads.is_empty() { continue }
    tally = cohort.tally(its_leads, span, today)
    figures.push(SourceFigures {
      id,
      number,
      name: source.name,
      is_retired: source.is_retired,
      tally,
      share: shares.of(tally.joined, tally.counted),
      has_enough: tally.counted >= enough_people,
      percent_by_day: if tally.counted == 0 {
        []
      } else {
        cohort.joined_by_day(its_leads, span, today)
          .map(joined => shares.percent(joined, tally.counted))
      },
    })
  }

  figures
}

// One out of one shouldn't top the list, so sources with too few people come after the rest.
fn best_first(figures: [SourceFigures]) -> List<SourceFigures> {
  figures.sorted_by(it => (not it.has_enough, -(it.share?.percent else -1), -it.tally.counted))
}

// ## The people behind a fraction

pub data CountedPerson {
  id: Text,
  name: Text,
  first_contact: Date,
  age: Int,
  age_at_joining: Int?,
  standing: Standing,
}

pub CountedPerson is fields.Fields

pub data SourcePeople {
  name: Text,
  former_names: List<Text>,
  span: Span,
  tally: Tally,
  people: List<CountedPerson>,
}

export query people_from(
  user: User,
  db: State,
  now: Now,
  source_id: Text,
  tried_span: Span?,
  period: Period,
) -> SourcePeople {
  (span, today) = (tried_span else db.span, db.today(now))
  found = access.newcomers_where(db, user, lead => {
    lead.source_id() == source_id and is_in(lead, period, today)
  })

  source = access.source(db, user, source_id)
  SourcePeople {
    name: source.name,
    former_names: source.former_names,
    span,
    tally: cohort.tally(found.map(it => it.lead), span, today),
    people: found.map(it => CountedPerson {
      id: it.id,
      name: it.contact.name,
      first_contact: it.lead.dates.first_contact,
      age: it.lead.dates.age_on(today),
      age_at_joining: it.lead.dates.age_at_joining(),
      standing: cohort.standing(it.lead, span, today),
    }),
  }
}
