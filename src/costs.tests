import test_tabs { BrowserTab, css }
import server/scenarios { becomes_true, wait }
import ../share/money
import ./expenses
import ./main { play }
import ./people { invited }
import ./scenes { TestStudio, choose_dates, date, days_ago, open_studio, table_rows }
import ./sources

with scenarios

// Enters this many people who came on one day, and returns their ids.
fn enter_group(
  studio: TestStudio,
  count: Size,
  source_id: Str,
  came: Date,
  joined: Date? = none,
) -> List<Text> {
  List.filled_by(count, _ => {
    id = studio.enter("Someone", source_id, time.days_between(came, date(3, 1)))
    if joined is some(day) {
      studio.record(id, :joined, time.days_between(day, date(3, 1)))
    }

    id
  })
}

// Radio gets 600.00 over sixty days, and 17 people. Returns one who joined on January 20.
fn run_radio_campaign(studio: TestStudio) -> Text {
  _ = studio.spend(studio.radio, "600.00", date(1, 1), date(3, 1))
  _ = enter_group(studio, 8, studio.radio, date(1, 10))
  _ = enter_group(studio, 1, studio.radio, date(1, 10), joined: date(2, 15))
  _ = enter_group(studio, 3, studio.radio, date(2, 10))
  _ = enter_group(studio, 2, studio.radio, date(2, 10), joined: date(2, 12))
  enter_group(studio, 3, studio.radio, date(1, 10), joined: date(1, 20))[0]
}

fn shown_rows(tab: BrowserTab) -> List<Text> { table_rows(tab, 6, inside: ".by-source") }

fn shown_total(tab: BrowserTab) -> Text { tab.texts(css(".total dd")).join(" | ") }

test "spending is counted at the same age as people" with test_tabs {
  play(() => {
    studio = open_studio()
    _ = run_radio_campaign(studio)
    tab = studio.owner.open_tab("/costs")
    expect shown_rows(tab) == ["Radio | 300.00 | 300.00 | 3 of 12 | 25.00 | 100.00"]
    expect tab.has_text(css("main"), "Spending after Jan 30, 2027 is too new to count")
    tab.click("14 days")
    expect shown_rows(tab) == ["Radio | 460.00 | 140.00 | 5 of 17 | 27.06 | 92.00"]
    tab.click("60 days")
    expect shown_rows(tab) == [
      "Radio Few people | 0.00 | 600.00 | Nobody counted | No counted spending | No counted spending",
    ]
    _ = studio.spend(studio.radio, "50.00", date(4, 1), date(4, 30))
    tab.click("30 days")
    expect becomes_true(
      5s,
      () => shown_rows(tab) == ["Radio | 300.00 | 350.00 | 3 of 12 | 25.00 | 100.00"],
    )
  })
}

test "leftover cents are counted first, and half a cent of cost rounds up" with test_tabs {
  play(() => {
    studio = open_studio()
    _ = studio.spend(studio.flyer, "100.00", date(1, 30), date(2, 1))
    _ = enter_group(studio, 4, studio.flyer, date(1, 30), joined: date(1, 30))
    tab = studio.owner.open_tab("/costs")
    expect shown_rows(tab) == ["Flyer Few people | 33.34 | 66.66 | 4 of 4 | 8.34 | 8.34"]
    _ = studio.spend(studio.flyer, "0.05", date(1, 28), date(2, 6))
    tab.reload()
    expect shown_rows(tab) == ["Flyer Few people | 33.37 | 66.68 | 4 of 4 | 8.34 | 8.34"]
    tab.close()
    wait(24h)
    expect shown_rows(studio.owner.open_tab("/costs"))
      == ["Flyer Few people | 66.71 | 33.34 | 4 of 4 | 16.68 | 16.68"]
  })
}

test "people who came before any unvoided spending are left out" with test_tabs {
  play(() => {
    (studio, eve) = (open_studio(), date(12, 31, 2026))
    _ = run_radio_campaign(studio)
    _ = enter_group(studio, 20, studio.radio, eve, joined: eve)
    tab = studio.owner.open_tab("/")
    expect table_rows(tab, 3)[0] == "Radio | 72% | 23 of 32"
    tab.click("Costs")
    at_first = shown_rows(tab)
    expect at_first == [
      "Radio Leaves out 20 who came before any spending. | 300.00 | 300.00 | 3 of 12 | 25.00 | 100.00",
    ]
    _ = studio.spend(studio.radio, "160.00", eve, eve)
    tab.reload()
    expect shown_rows(tab) == ["Radio | 460.00 | 300.00 | 23 of 32 | 14.38 | 20.00"]
    tab.click("Void 160.00 on Radio, Dec 31, 2026")
    tab.type("Why?", "Wrong source")
    tab.click("Void expense")
    expect shown_rows(tab) == at_first
    expect table_rows(tab, 2, inside: ".expenses") == ["Radio | 160.00", "Radio | 600.00"]
  })
}

test "chosen dates pick both the spending and the people" with test_tabs {
  play(() => {
    studio = open_studio()
    _ = run_radio_campaign(studio)
    (tab, desk) = (studio.owner.open_tab("/costs"), studio.ann.open_tab("/"))
    choose_dates(tab, "2027-01-10", "2027-01-19")
    tab.reload()
    expect shown_rows(tab) == ["Radio | 100.00 | 0.00 | 3 of 12 | 8.33 | 33.33"]
    choose_dates(desk, "2027-01-10", "2027-01-19")
    desk.reload()
    expect table_rows(desk, 3)[0] == "Radio | 25% | 3 of 12"
    for either in [tab, desk] {
      either.click(css("a", text: "Radio"))
      expect table_rows(either, 2) == List.filled(12, "Someone | Jan 10, 2027")
      either.back()
      choose_dates(either, "2027-01-11", "2027-02-10")
    }

    expect shown_rows(tab)
      == ["Radio Few people | 200.00 | 110.00 | Nobody counted | Nobody counted | Nobody counted"]
    expect desk.texts(css(".stats dt + dd")) == ["–", "0", "5"]
    choose_dates(tab, "2027-01-19", "2027-01-10")
    expect tab.is_visible("A period can't end before it starts.")
    backward = Server.costs.of_sources(none, :between(date(1, 19), date(1, 10)))
    expect studio.owner.send(backward) fails e and e.kind is :invalid
    choose_dates(tab, "2027-03-02", "2027-03-31")
    expect tab.is_visible("There's no spending in this period.")
  })
}

test "the cheapest comes first, and the total follows a correction and a setting aside"
    with test_tabs {
  play(() => {
    (studio, day) = (open_studio(), date(1, 5))
    member = run_radio_campaign(studio)
    web = studio.add_source("Web")
    fair = studio.add_source("Fair")
    friend = studio.add_source("Friend")
    studio.retire(fair)
    _ = studio.spend(studio.flyer, "90.00", day, day)
    _ = studio.spend(web, "500.00", day, day)
    _ = studio.spend(fair, "250.00", day, day)
    _ = enter_group(studio, 1, studio.flyer, day)
    _ = enter_group(studio, 1, studio.flyer, day, joined: day)
    _ = enter_group(studio, 10, web, day, joined: day)
    _ = enter_group(studio, 10, friend, day, joined: day)
    expect table_rows(studio.ann.open_tab("/"), 1) == ["Web", "Friend", "Radio", "Flyer Few people"]
    tab = studio.owner.open_tab("/costs")
    expect shown_rows(tab) == [
      "Web | 500.00 | 0.00 | 10 of 10 | 50.00 | 50.00",
      "Radio | 300.00 | 300.00 | 3 of 12 | 25.00 | 100.00",
      "Flyer Few people | 90.00 | 0.00 | 1 of 2 | 45.00 | 90.00",
      "Fair Retired Few people | 250.00 | 0.00 | Nobody counted | Nobody counted | Nobody counted",
    ]
    expect shown_total(tab) == "1,140.00 | 300.00 | 14 of 24 | 47.50 | 81.43"

    studio.correct(member, studio.flyer, "Misheard")
    tab.reload()
    expect shown_rows(tab)[1..3] == [
      "Radio | 300.00 | 300.00 | 2 of 11 | 27.27 | 150.00",
      "Flyer Few people | 90.00 | 0.00 | 2 of 3 | 30.00 | 45.00",
    ]
    studio.set_aside(member)
    tab.reload()
    expect shown_rows(tab)[2] == "Flyer Few people | 90.00 | 0.00 | 1 of 2 | 45.00 | 90.00"
    expect shown_total(tab) == "1,140.00 | 300.00 | 13 of 23 | 49.57 | 87.69"
  })
}

test "ties go by the cost as it's shown, and then to the source that was added first"
    with test_tabs {
  play(() => {
    (studio, day) = (open_studio(), date(1, 5))
    groups: List<(Str, Str, Size, Size)> = [
      ("Small", "5", 0, 10),
      ("Nine", "1", 9, 0),
      ("Web", "100.04", 10, 0),
      ("Bus", "99.95", 10, 0),
      ("Van", "7", 0, 1),
      ("Fair", "7", 0, 10),
    ]
    for (name, amount, members, others) in groups {
      id = studio.add_source(name)
      _ = studio.spend(id, amount, day, day)
      _ = enter_group(studio, members, id, day, joined: day)
      _ = enter_group(studio, others, id, day)
    }

    tab = studio.owner.open_tab("/costs")
    expect table_rows(tab, 1, inside: ".by-source")
      == ["Web", "Bus", "Nine Few people", "Van Few people", "Fair", "Small"]
    expect shown_rows(tab)[5] == "Small | 5.00 | 0.00 | 0 of 10 | 0.50 | Nobody joined in time"
  })
}

test "both dialogs offer a retired source, and only Costs says that nobody is few" with test_tabs {
  play(() => {
    studio = open_studio()
    mia = studio.enter("Mia", studio.radio, 50)
    studio.retire(studio.flyer)
    tab = studio.owner.open_tab("/newcomers/{mia}")
    tab.click("Correct source")
    expect tab.texts(css("dialog option")) == ["Choose…", "Radio", "Flyer (retired)"]
    tab.type("The right source", "Flyer (retired)")
    tab.type("Why?", "Misheard")
    tab.click("Save correction")
    tab.click("Costs")
    tab.click("Record an expense")
    expect tab.texts(css("dialog option")) == ["Choose a source…", "Radio", "Flyer (retired)"]

    _ = studio.spend(studio.radio, "90.00", date(1, 1), date(1, 1))
    _ = studio.spend(studio.flyer, "60.00", date(1, 1), date(1, 1))
    expect table_rows(studio.ann.open_tab("/"), 3)
      == ["Flyer Retired Few people | 0% | 0 of 1", "Radio | Nobody to count yet | –"]
    expect shown_rows(studio.owner.open_tab("/costs")) == [
      "Radio Few people | 90.00 | 0.00 | Nobody counted | Nobody counted | Nobody counted",
      "Flyer Retired Few people | 60.00 | 0.00 | 0 of 1 | 60.00 | Nobody joined in time",
    ]
  })
}

test "an owner who has Costs open loses it on being made front desk" with test_tabs {
  play(() => {
    (studio, (bob, bob_id)) = (open_studio(), invited("bob", :owner))
    id = studio.spend(studio.radio, "75", date(1, 1), date(1, 1))
    tab = bob.open_tab("/costs")
    expect tab.screen().contains("75.00")
    _ = studio.owner.send(Server.people.set_role(bob_id, :front_desk))
    expect becomes_true(5s, () => not tab.screen().contains("75.00"))
    expect bob.post_call(Server.costs.of_sources(none, :all_time)).status() == 403
    expect bob.post_call(Server.expenses.list()).status() == 403
    expect bob.post_call(Server.expenses.void(id, "Why not")).status() == 403
    recording = Server.expenses.record(studio.radio, "75", date(1, 1), date(1, 1))
    expect bob.post_call(recording).status() == 403
  })
}

fn sent_to_ann(studio: TestStudio) -> List<Text> {
  [
    studio.ann.post_call(Server.comparison.of_sources(none, :all_time)).body,
    studio.ann.post_call(Server.comparison.people_from(studio.radio, none, :all_time)).body,
    studio.ann.post_call(Server.sources.list()).body,
  ]
}

test "what the front desk is sent doesn't change with an expense, or with its voiding" {
  play(() => {
    studio = open_studio()
    _ = enter_group(studio, 1, studio.radio, date(1, 1))
    studio.retire(studio.flyer)
    at_first = sent_to_ann(studio)
    for source_id in [studio.radio, studio.flyer] {
      id = studio.spend(source_id, "75", date(1, 5), date(1, 5))
      expect sent_to_ann(studio) == at_first
      studio.owner.send(Server.expenses.void(id, "A muddle"))
      expect sent_to_ann(studio) == at_first
    }
  })
}

// ## Against a plain model, which deals out each cent by hand
// Days are numbered from today. There are few choices of each thing, so that they often meet.

type Few = Int where 0 <= it <= 5
type Origin = Int where 0 <= it <= 2
type NearDay = Int where -7 <= it <= 1
type FewCents = Int where 1 <= it <= 40
data Bill { origin: Origin, cents: FewCents, first: NearDay, more_days: Few, is_voided: Bool }
data Person { origin: Origin, age: Few, joined_on: Few?, is_aside: Bool }
data Choice { span: Int where 1 <= it <= 4, dates: (NearDay, Few)? }
type Bills = List<Bill> where 2 <= it.size <= 8
type People = List<Person> where 4 <= it.size <= 16
type Choices = List<Choice> where it.size == 6

test "the costs agree with a plain model" (bills: Bills, arrivals: People, choices: Choices) {
  set_time_limit(5m)
  play(() => {
    studio = open_studio()
    enter_all(studio, bills, arrivals)
    for choice in choices {
      period: Period = if choice.dates is some((first, more_days)) {
        :between(days_ago(-first), days_ago(-first - more_days))
      } else {
        :all_time
      }

      rows = studio.owner.send(Server.costs.of_sources(choice.span, period)).sources
      for origin in 0..=2 {
        expected = choice.sums(
          bills.filter(it => it.origin == origin and not it.is_voided),
          arrivals.filter(it => it.origin == origin and not it.is_aside),
        )
        expect rows.filter(row => row.number == origin).map(row => row.sums)
          == [expected].filter(it => it.counted_cents > 0 or it.too_new_cents > 0)
      }
    }
  })
}

fn enter_all(studio: TestStudio, bills: [Bill], arrivals: [Person]) {
  source_ids = [studio.flyer, studio.radio, studio.add_source("Fair")]
  for bill in bills {
    (first, last) = (days_ago(-bill.first), days_ago(-bill.first - bill.more_days))
    id = studio.spend(source_ids[bill.origin], money.text(bill.cents), first, last)
    if bill.is_voided { studio.owner.send(Server.expenses.void(id, "A muddle")) }
  }

  for person in arrivals {
    id = studio.enter("Someone", source_ids[person.origin], person.age)
    if person.joined_on is some(day) and day <= person.age {
      studio.record(id, :joined, person.age - day)
    }

    if person.is_aside { studio.set_aside(id) }
  }
}

fn Choice.sums(self, bills: [Bill], arrivals: [Person]) -> Sums {
  var sums = Sums { counted_cents: 0, too_new_cents: 0, joined: 0, counted: 0, before_spending: 0 }
  for bill in bills {
    for cent in 0..bill.cents {
      day = bill.first + cent % (bill.more_days + 1)
      if not @has(day) { continue }
      if day + @span <= 0 { sums.counted_cents += 1 } else { sums.too_new_cents += 1 }
    }
  }

  for person in arrivals.filter(it => @has(-it.age) and it.age >= @span) {
    if bills.all(bill => -person.age < bill.first) {
      sums.before_spending += 1
    } else {
      sums.counted += 1
      if person.joined_on is some(day) and day <= @span { sums.joined += 1 }
    }
  }

  sums
}

fn Choice.has(self, day: Int) -> Bool {
  (first, more_days) = @dates else return true
  first <= day <= first + more_days
}
