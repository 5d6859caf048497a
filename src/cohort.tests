import ./lead { Timeline }
import ./scenes { days_ago }

// Someone who is `age` days old, and who may have joined on that day of their own.
fn aged(age: Int, joined_on: Int? = none) -> Lead {
  joined = joined_on.map(day => days_ago(age - day))
  Lead { entered_source_id: "flyer", dates: Timeline { first_contact: days_ago(age), joined } }
}

fn at_30_days(lead: Lead) -> Standing { standing(lead, 30, days_ago(0)) }

test "someone is counted from the day that they're as old as the span" {
  expect at_30_days(aged(29)) == :too_new
  expect at_30_days(aged(29, joined_on: 0)) == :too_new
  expect at_30_days(aged(30)) == :not_joined
  expect at_30_days(aged(-1)) == :too_new  // The time zone has changed since they were entered.
}

test "a join counts up to the span's last day" {
  expect at_30_days(aged(90, joined_on: each(0, 30))) == :joined_in_time
  expect at_30_days(aged(90, joined_on: 31)) == :joined_late
}

test "each person is tallied once, unless they're set aside" {
  duplicate = Lead { ..aged(50, joined_on: 1), is_set_aside: true }
  leads = [
    aged(9, joined_on: 2),
    aged(1, joined_on: 0),
    aged(9, joined_on: 4),
    aged(3),
    aged(2),
    duplicate,
  ]
  expect tally(leads, 3, days_ago(0)) == Tally { joined: 1, counted: 3, joined_late: 1, too_new: 2 }
  expect joined_by_day(leads, 3, days_ago(0)) == [0, 0, 1, 1]
}

type Days = Int where 0 <= it <= 12

test "each day of the curve matches a plain count" (people: List<(Days, Days?)>, extra_days: Days) {
  span = extra_days + 1
  leads = people.map(((age, joined_on)) => aged(age, joined_on.map(day => Int(day))))
  curve = joined_by_day(leads, span, days_ago(0))
  expect curve.size == span + 1 and curve[span] == tally(leads, span, days_ago(0)).joined
  for day, count in curve {
    expect count
      == people.count(((age, joined_on)) => age >= span and joined_on is some(it) and it <= day)
  }
}
