// Counts a group of newcomers at the same age, which is the span.
import time { Date }
import ../share/spans { Span, Standing }
import ./lead { Lead }

pub fn standing(lead: Lead, span: Span, today: Date) -> Standing {
  if lead.is_set_aside { return :set_aside }
  if lead.dates.age_on(today) < span { return :too_new }
  joined = lead.dates.joined else return :not_joined
  if lead.dates.age_on(joined) <= span { :joined_in_time } else { :joined_late }
}

// The share is `joined` out of `counted`. Those who joined late are among the counted.
pub data Tally { joined: Int, counted: Int, joined_late: Int, too_new: Int }

pub fn tally(leads: [Lead], span: Span, today: Date) -> Tally {
  claim 0 <= result.joined <= result.counted
  claim is_tally_of(result, leads, span, today)

  var total = Tally { joined: 0, counted: 0, joined_late: 0, too_new: 0 }
  for lead in leads {
    where_they_stand = standing(lead, span, today)
    if where_they_stand.is_counted { total.counted += 1 }
    match where_they_stand {
      :joined_in_time => total.joined += 1
      :joined_late => total.joined_late += 1
      :too_new => total.too_new += 1
      :not_joined | :set_aside => {}
    }
  }

  total
}

// How many had joined by day 0, by day 1, and so on to the end of the span. Every day counts the
// same people as `tally` does.
pub fn joined_by_day(leads: [Lead], span: Span, today: Date) -> List<Int> {
  ages = leads
    .filter(lead => standing(lead, span, today) is :joined_in_time)
    .filter_map(lead => lead.dates.age_at_joining())
  List.filled_by(span + 1, day => Int(ages.count(age => age <= day)))
}

// ## The brief's rules
// These share no code with `standing`, so that one slip can't change both.

pub spec fn is_tally_of(total: Tally, leads: [Lead], span: Int, today: Date) -> Bool {
  total.counted == leads.count(lead => is_old_enough(lead, span, today))
    and total.joined
      == leads.count(lead => is_old_enough(lead, span, today) and joined_within(lead, span))
    and total.joined_late
      == leads.count(lead => is_old_enough(lead, span, today) and joined_after(lead, span))
    and total.too_new
      == leads.count(lead => not lead.is_set_aside and not is_old_enough(lead, span, today))
}

pub spec fn is_old_enough(lead: Lead, span: Int, today: Date) -> Bool {
  not lead.is_set_aside and lead.dates.first_contact.day_number() + span <= today.day_number()
}

pub spec fn joined_within(lead: Lead, span: Int) -> Bool {
  lead.dates.joined is some(day)
    and day.day_number() <= lead.dates.first_contact.day_number() + span
}

spec fn joined_after(lead: Lead, span: Int) -> Bool {
  lead.dates.joined is not none and not joined_within(lead, span)
}

// A source is neither helped nor hurt by someone who is newer than the span, whatever they've done.
pub proof fn someone_new_changes_nothing(leads: [Lead], span: Span, today: Date) {
  require leads.last() is some(newest)
    and today.day_number() - newest.dates.first_contact.day_number() < span

  spec without = tally(leads[..leads.size - 1], span, today)
  claim tally(leads, span, today).joined == without.joined
  claim tally(leads, span, today).counted == without.counted
}

// Compare and Costs both count people by this, whatever day to call back they have.
pub proof fn call_back_changes_nothing(lead: Lead, call_back: Date?, span: Span, today: Date) {
  spec called = Lead { ..lead, call_back }
  claim standing(called, span, today) == standing(lead, span, today)
  claim called.source_id() == lead.source_id()
}

// An old source gains nothing from its months to ripen. Once its people are all counted, its
// fraction is the same on any later day, however many of them have joined since.
pub proof fn ripening_changes_nothing(
  leads: [Lead],
  ripened: [Lead],
  span: Span,
  today: Date,
  later: Date,
) {
  require today.day_number() <= later.day_number() and leads.size == ripened.size
  require every i in 0..leads.size {
    is_old_enough(leads[i], span, today) and may_become(leads[i], ripened[i], today)
  }

  claim tally(ripened, span, later).joined == tally(leads, span, today).joined
  claim tally(ripened, span, later).counted == tally(leads, span, today).counted

  if leads.size > 0 {
    ripening_changes_nothing(leads[1..], ripened[1..], span, today, later)
  }
}

spec fn may_become(lead: Lead, ripened: Lead, today: Date) -> Bool {
  joined_since = lead.dates.joined is none
    and ripened.dates.joined is some(day)
    and day.day_number() > today.day_number()
  ripened.is_set_aside == lead.is_set_aside
    and ripened.dates.first_contact == lead.dates.first_contact
    and (ripened.dates.joined == lead.dates.joined or joined_since)
}
