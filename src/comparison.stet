// The sources side by side, each judged by its people at the same age.
import fields
import time { Date }
import server/backend { Now, User }
import ../share/periods { Period }
import ../share/spans { Span, Standing }
import ./access
import ./cohort { Tally }
import ./lead { Lead }
import ./scope { Scope, belongs_in, in_period, may_be_chosen }
import ./shares { Share }
import ./state { State }

// With fewer people than this counted, a share says more about luck than about the source.
pub const enough_people = 10

// `share` is none while nobody is old enough to count.
pub data SourceFigures {
  key id: Text,
  number: Int,  // This never changes, so the chart picks the source's look by it.
  name: Text,
  is_retired: Bool,
  tally: Tally,
  share: Share?,
  has_enough: Bool,
  percent_by_day: List<Int>,
}

pub SourceFigures is fields.Fields

// Those whose first contact was after `cutoff` are too new to count.
pub data Comparison {
  span: Span,
  cutoff: Date,
  overall: Tally,
  overall_share: Share?,
  sources: List<SourceFigures>,
  corrected_people: Int,
}

export query of_sources(
  user: User,
  db: State,
  now: Now,
  tried_span: Span?,
  period: Period,
) -> Comparison {
  spec day = db.today(now)
  spec everyone = in_period(db, period, day)
  claim succeeds == may_be_chosen(period)
  claim if succeeds { result.span == (tried_span else db.span) }
  claim if succeeds { has_totals_of(result, everyone, day) }

  // Each row counts just its own people, at the span that's shown.
  claim if succeeds {
    every row in result.sources { is_row_of(db, row, everyone, result.span, day) }
  }

  claim if succeeds { has_each_source_once(db, result.sources, everyone) }
  claim if succeeds { is_best_first(result.sources) }

  // Nobody is lost between the rows, or is in two of them.
  claim if db.is_whole() and succeeds {
    every lead in everyone { result.sources.count(row => row.id == lead.source_id()) == 1 }
  }

  scope = Scope(db, now, tried_span, period)
  leads = scope.leads(db, user)

  // Everyone's source is on the list, and having someone keeps even a retired one in the table.
  prove if db.is_whole() {
    every lead in everyone { db.lists_sources_of(lead) }
  }

  prove if db.is_whole() {
    every lead in everyone { needs_row(db, lead.source_id(), everyone) }
  }

  overall = cohort.tally(leads, scope.span, scope.today)
  Comparison {
    span: scope.span,
    cutoff: scope.cutoff(),
    overall,
    overall_share: shares.of(overall.joined, overall.counted),
    sources: best_first(by_source(db, user, leads, scope.span, scope.today)),
    corrected_people: leads.count(lead => not lead.corrections.is_empty()),
  }
}

fn by_source(db: State, user: User, leads: [Lead], span: Span, today: Date) -> List<SourceFigures> {
  claim every row in result { is_row_of(db, row, leads, span, today) }
  claim has_each_source_once(db, result, leads)

  var figures = List<SourceFigures>()
  sources = access.sources(db, user)
  for number, id in sources.keys() {
    invariant every other: Text {
      figures.count(row => row.id == other)
        == Int(sources.keys()[..number].has(other) and needs_row(db, other, leads))
    }

    source = sources[id]
    prove not sources.keys()[..number].has(id)
    its_leads = leads.filter(lead => lead.source_id() == id)
    prove needs_row(db, id, leads) == not (source.is_retired and its_leads.is_empty())
    if source.is_retired and its_leads.is_empty() { continue }
    tally = cohort.tally(its_leads, span, today)
    figures.push(SourceFigures {
      id,
      number,
      name: source.name,
      is_retired: source.is_retired,
      tally,
      share: shares.of(tally.joined, tally.counted),
      has_enough: tally.counted >= enough_people,
      percent_by_day: if tally.counted == 0 {
        []
      } else {
        cohort.joined_by_day(its_leads, span, today)
          .map(joined => shares.percent(joined, tally.counted))
      },
    })
  }

  figures
}

// One out of one shouldn't top the list, so sources with too few people come after the rest.
fn best_first(figures: [SourceFigures]) -> List<SourceFigures> {
  claim is_permutation(result, figures) and is_best_first(result)

  figures.sorted_by(it => (not it.has_enough, -(it.share?.percent else -1), -it.tally.counted))
}

// ## The people behind a fraction

pub data CountedPerson {
  id: Text,
  name: Text,
  first_contact: Date,
  age: Int,
  age_at_joining: Int?,
  standing: Standing,
}

pub CountedPerson is fields.Fields

pub data SourcePeople {
  name: Text,
  former_names: List<Text>,
  span: Span,
  tally: Tally,
  people: List<CountedPerson>,
}

export query people_from(
  user: User,
  db: State,
  now: Now,
  source_id: Text,
  tried_span: Span?,
  period: Period,
) -> SourcePeople {
  spec day = db.today(now)
  claim if db.is_whole() {
    succeeds == (db.sources.row(source_id) is not none and may_be_chosen(period))
  }

  claim if succeeds {
    result.span == (tried_span else db.span)
      and db.sources.row(source_id)?.former_names == result.former_names
  }

  // These are the people whom the source's row counts, and they add up to the fraction above them.
  claim if succeeds {
    every id: Text {
      is_its_own = db.leads.row(id) is some(lead)
        and lead.source_id() == source_id
        and belongs_in(lead, period, day)
      result.people.count(person => person.id == id) == Int(is_its_own)
    }
  }

  claim if succeeds {
    every person in result.people {
      db.leads.row(person.id) is some(lead)
        and person.standing == cohort.standing(lead, result.span, day)
    }
  }

  claim if succeeds {
    result.tally.counted == result.people.count(person => person.standing.is_counted)
      and result.tally.joined == result.people.count(person => person.standing is :joined_in_time)
  }

  scope = Scope(db, now, tried_span, period)
  Scope { span, today, .. } = scope
  found =
    access.newcomers_where(db, user, lead => lead.source_id() == source_id and scope.has(lead))
  source = access.source(db, user, source_id)
  SourcePeople {
    name: source.name,
    former_names: source.former_names,
    span,
    tally: cohort.tally(found.map(it => it.lead), span, today),
    people: found.map(it => CountedPerson {
      id: it.id,
      name: it.contact.name,
      first_contact: it.lead.dates.first_contact,
      age: it.lead.dates.age_on(today),
      age_at_joining: it.lead.dates.age_at_joining(),
      standing: cohort.standing(it.lead, span, today),
    }),
  }
}

// ## What the comparison has to show
// The only code that these share with the queries is `source_id`, which has a claim of its own.

spec fn has_totals_of(shown: Comparison, leads: [Lead], today: Date) -> Bool {
  shown.cutoff.day_number() == today.day_number() - shown.span
    and cohort.is_tally_of(shown.overall, leads, shown.span, today)
    and shares.is_share_of(shown.overall_share, shown.overall.joined, shown.overall.counted)
    and shown.corrected_people == leads.count(lead => lead.corrections.size > 0)
}

spec fn is_row_of(db: State, row: SourceFigures, leads: [Lead], span: Int, today: Date) -> Bool {
  source = db.sources.row(row.id) else return false
  row.name == source.name
    and row.is_retired == source.is_retired
    and cohort.is_tally_of(row.tally, leads.filter(lead => lead.source_id() == row.id), span, today)
    and shares.is_share_of(row.share, row.tally.joined, row.tally.counted)
    and row.has_enough == (row.tally.counted >= 10)
}

spec fn has_each_source_once(db: State, rows: [SourceFigures], leads: [Lead]) -> Bool {
  every id: Text {
    rows.count(row => row.id == id) == Int(needs_row(db, id, leads))
  }
}

// Only a retired source that has nobody goes without.
spec fn needs_row(db: State, id: Str, leads: [Lead]) -> Bool {
  source = db.sources.row(id) else return false
  not source.is_retired or any lead in leads { lead.source_id() == id }
}

spec fn is_best_first(rows: [SourceFigures]) -> Bool {
  every i in 0..rows.size {
    every j in i + 1..rows.size { not outranks(rows[j], rows[i]) }
  }
}

spec fn outranks(a: SourceFigures, b: SourceFigures) -> Bool {
  if a.has_enough != b.has_enough { return a.has_enough }
  (a_percent, b_percent) = (a.share?.percent else -1, b.share?.percent else -1)
  if a_percent != b_percent { a_percent > b_percent } else { a.tally.counted > b.tally.counted }
}
