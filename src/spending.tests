import ../share/money { Amount }
import ./scenes { date }

fn bill(amount: Amount, first_day: Date, last_day: Date) -> Expense {
  at = first_day.start_of_day()
  Expense { source_id: "radio", amount, first_day, last_day, note: "", author_id: "pat", at }
}

test "a day is counted once it's as old as the span, if it's in the period" {
  cases: List<(Span, Period, Split)> = [
    (30, :all_time, Split { counted: 30_000, too_new: 30_000 }),
    (14, :all_time, Split { counted: 46_000, too_new: 14_000 }),
    (60, :all_time, Split { too_new: 60_000 }),
    (30, :between(date(1, 10), date(1, 19)), Split { counted: 10_000, outside: 50_000 }),
    (
      30,
      :between(date(1, 11), date(2, 10)),
      Split { counted: 20_000, too_new: 11_000, outside: 29_000 },
    ),
  ]
  for (span, period, expected) in cases {
    expect split(bill(60_000, date(1, 1), date(3, 1)), span, period, date(3, 1)) == expected
  }
}

test "leftover cents go one each to the earliest days" {
  (thirds, nickel) = (bill(10_000, date(1, 30), date(2, 1)), bill(5, date(1, 28), date(2, 6)))
  expect split(thirds, 30, :all_time, date(3, 1)) == Split { counted: 3334, too_new: 6666 }
  expect split(thirds, 30, :all_time, date(3, 2)) == Split { counted: 6667, too_new: 3333 }
  expect split(nickel, 30, :all_time, date(3, 1)) == Split { counted: 3, too_new: 2 }
}

test "a period that runs back from today has a start, and takes in future days as too new" {
  // There's a cent a day, and the last three months began on December 1.
  expect split(bill(122, date(11, 30, 2026), date(3, 31)), 30, :quarter, date(3, 1))
    == Split { outside: 1, counted: 61, too_new: 60 }
}
