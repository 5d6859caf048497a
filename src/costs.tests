import server/scenarios
import ./main { play }
import ./scenes { TestStudio, days_ago, open_studio }
import ../share/money
import ./corrections
import ./expenses
import ./sources

with scenarios

// ## Against a plain model, which deals out each cent by hand
// Days are numbered from today. There are few choices of each thing, so that they often meet.

type Few = Int where 0 <= it <= 5
type Origin = Int where 0 <= it <= 2
type NearDay = Int where -7 <= it <= 1
type FewCents = Int where 1 <= it <= 40
data Bill { origin: Origin, cents: FewCents, first: NearDay, more_days: Few, is_voided: Bool }
data Person { origin: Origin, age: Few, joined_on: Few?, is_aside: Bool }
data Choice { span: Int where 1 <= it <= 4, dates: (NearDay, Few)? }
type Bills = List<Bill> where 2 <= it.size <= 8
type People = List<Person> where 4 <= it.size <= 16
type Choices = List<Choice> where it.size == 6

test "the costs agree with a plain model" (bills: Bills, people: People, choices: Choices) {
  set_time_limit(5m)
  play(() => {
    studio = open_studio()
    enter_all(studio, bills, people)
    for choice in choices {
      period: Period = if choice.dates is some((first, more_days)) {
        :between(days_ago(-first), days_ago(-first - more_days))
      } else {
        :all_time
      }

      rows = studio.owner.send(Server.costs.of_sources(choice.span, period)).sources
      for origin in 0..=2 {
        expected = choice.sums(
          bills.filter(it => it.origin == origin and not it.is_voided),
          people.filter(it => it.origin == origin and not it.is_aside),
        )
        expect rows.filter(row => row.number == origin).map(row => row.sums)
          == [expected].filter(it => it.counted_cents > 0 or it.too_new_cents > 0)
      }
    }
  })
}

fn enter_all(studio: TestStudio, bills: [Bill], people: [Person]) {
  source_ids = [studio.flyer, studio.radio, studio.owner.send(Server.sources.add("Fair"))]
  for bill in bills {
    (first, last) = (days_ago(-bill.first), days_ago(-bill.first - bill.more_days))
    id = studio.spend(source_ids[bill.origin], money.text(bill.cents), first, last)
    if bill.is_voided { studio.owner.send(Server.expenses.void(id, "A muddle")) }
  }

  for person in people {
    id = studio.enter("Someone", source_ids[person.origin], person.age)
    if person.joined_on is some(day) and day <= person.age {
      studio.record(id, :joined, person.age - day)
    }

    if person.is_aside {
      studio.owner.send(Server.corrections.set_aside(id, "A muddle"))
    }
  }
}

fn Choice.sums(self, bills: [Bill], people: [Person]) -> Sums {
  var sums = Sums { counted_cents: 0, too_new_cents: 0, joined: 0, counted: 0, before_spending: 0 }
  for bill in bills {
    for cent in 0..bill.cents {
      day = bill.first + cent % (bill.more_days + 1)
      if not @has(day) { continue }
      if day + @span <= 0 { sums.counted_cents += 1 } else { sums.too_new_cents += 1 }
    }
  }

  for person in people.filter(it => @has(-it.age) and it.age >= @span) {
    if bills.all(bill => -person.age < bill.first) {
      sums.before_spending += 1
    } else {
      sums.counted += 1
      if person.joined_on is some(day) and day <= @span { sums.joined += 1 }
    }
  }

  sums
}

fn Choice.has(self, day: Int) -> Bool {
  (first, more_days) = @dates else return true
  first <= day <= first + more_days
}
