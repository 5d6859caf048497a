// What the scenes share. Each begins on Monday, March 1, 2027.
import calls { Edit, Seen }
import random
import test_tabs { BrowserTab, css }
import time { Date }
import server/scenarios { TestClient }
import ../share/details { Details }
import ../share/happenings { CallResult, Milestone }
import ./account { joined, signed_in }
import ./call_list
import ./corrections
import ./dates
import ./expenses
import ./newcomers
import ./profile { Profile }
import ./sources { SourceName }

// A studio that has an owner, Ann at the front desk, and the ids of its two sources.
pub data TestStudio { owner: TestClient, ann: TestClient, flyer: Text, radio: Text }

pub fn open_studio() -> TestStudio {
  owner = signed_in("owner")
  (flyer, radio) =
    (owner.send(Server.sources.add("Flyer")), owner.send(Server.sources.add("Radio")))
  TestStudio { owner, ann: joined("ann"), flyer, radio }
}

pub fn days_ago(days: Int) -> Date {
  Date.of(2027, 3, 1)?.plus_days(-days) else panic("that's outside the calendar")
}

pub fn date(month: Int, day: Int, year: Int = 2027) -> Date {
  Date.of(year, month, day) else panic("there's no such day")
}

// ## What Ann does

// Enters someone whose first contact was `age` days ago, and returns their id.
pub fn TestStudio.enter(
  self,
  name: Str,
  source_id: Str,
  age: Int,
  phone: Str = "",
  wants_no_calls: Bool = false,
) -> Text {
  @enter_details(Details { name, phone, wants_no_calls }, source_id, age)
}

pub fn TestStudio.enter_details(
  self,
  details: Details,
  source_id: Str,
  age: Int,
  has_visited: Bool = false,
) -> Text {
  @ann.send(Server.newcomers.add(details, source_id, days_ago(age), has_visited))
}

// Enters someone who is `age` days old, and who joined when they were `joined_on` days old.
pub fn TestStudio.enter_joiner(self, name: Str, source_id: Str, age: Int, joined_on: Int) -> Text {
  id = @enter(name, source_id, age)
  @record(id, :joined, age - joined_on)
  id
}

// Records something that happened `days` ago.
pub fn TestStudio.record(self, id: Str, milestone: Milestone, days: Int) {
  @ann.send(Server.dates.record(id, milestone, days_ago(days)))
}

// Returns the details as they were saved.
pub fn TestStudio.edit_details(self, id: Str, was: Details, edited: Details) -> Details {
  @ann.send(Server.newcomers.update(id, Edit.of(was, edited)))
}

pub fn TestStudio.log_call(
  self,
  id: Str,
  outcome: CallResult,
  note: Str = "",
  call_back: Date? = none,
) {
  @ann.send(Server.call_list.log_call(id, outcome, note, call_back))
}

pub fn TestStudio.profile(self, id: Str) -> Profile { @ann.send(Server.profile.of(id)) }

// ## What the owner does

// Returns the source's id.
pub fn TestStudio.add_source(self, name: Str) -> Text { @owner.send(Server.sources.add(name)) }

pub fn TestStudio.rename(self, source_id: Str, was: SourceName, name: SourceName) {
  _ = @owner.send(Server.sources.rename(source_id, Edit.of(was, name)))
}

pub fn TestStudio.retire(self, source_id: Str) {
  @owner.send(Server.sources.set_retired(source_id, true))
}

pub fn TestStudio.correct(self, id: Str, source_id: Str, reason: Str) {
  seen = Seen.of(@owner.send(Server.profile.of(id)).source)
  @owner.send(Server.corrections.correct_source(seen, source_id, reason))
}

pub fn TestStudio.set_aside(self, id: Str, keep: Text? = none) {
  @owner.send(Server.corrections.set_aside(id, "Entered twice", keep))
}

pub fn TestStudio.bring_back(self, id: Str) { @owner.send(Server.corrections.bring_back(id)) }

// Records an expense, and returns its id.
pub fn TestStudio.spend(self, source_id: Str, amount: Str, first: Date, last: Date) -> Text {
  @owner.send(Server.expenses.record(source_id, amount, first, last))
}

// ## On the screen

pub fn choose_dates(tab: BrowserTab, first: Str, last: Str) {
  tab.type("First contact", "Between two dates")
  tab.type("From", first)
  tab.type("To", last)
  tab.click("Show")
}

// Reads the first few cells of each row of the screen's table.
pub fn table_rows(tab: BrowserTab, cells: Int, inside: Str = "main") -> List<Text> {
  List.filled_by(tab.count(css("{inside} tbody tr")), i => {
    tab.texts(css("{inside} tbody tr:nth-child({i + 1}) > *"))[..cells].join(" | ")
  })
}

// ## A studio with a year of newcomers, for screenshots

const first_names: [Str] = [
  "Amara", "Ben", "Chloe", "Diego", "Elif", "Femi", "Grace", "Hiro", "Inès", "Jonas", "Priya",
  "Tom",
]

const last_names: [Str] = [
  "Okafor", "Lindqvist", "Martin", "Reyes", "Yilmaz", "Nakamura", "O'Brien", "Kowalski", "Shah",
]

// Each has a name, how many people it brought, over how many days, their chance of joining, and
// the most days that they take to.
const busy_sources: List<(Str, Int, Int, F64, Int)> = [
  ("A friend", 40, 200, 0.7, 35),
  ("Google", 55, 300, 0.5, 90),
  ("Instagram", 36, 60, 0.45, 22),
  ("Walked past", 24, 250, 0.35, 60),
  ("Winter fair", 7, 45, 0.5, 20),
]

pub fn busy_studio() -> TestClient {
  owner = signed_in("owner")
  var rng = random.new(7)
  for (source, people, days, chance, slowest) in busy_sources {
    source_id = owner.send(Server.sources.add(source))
    if source is not "A friend" | "Walked past" {
      (amount, first) = ("{days * 12}", days_ago(days * 4 / 5))
      _ = owner.send(Server.expenses.record(source_id, amount, first, days_ago(0), "Winter offer"))
    }

    for _ in 0..people {
      name = "{first_names[rng.below(first_names.size)]} {last_names[rng.below(last_names.size)]}"
      details = Details { name, phone: "(555) 010-{rng.below(10_000).zero_pad(4)}" }
      age = rng.below(days)
      id = owner.send(Server.newcomers.add(details, source_id, days_ago(age), rng.chance(0.7)))
      decided = age - rng.below(slowest)
      outcome: Milestone = if rng.chance(chance) { :joined } else { :declined }
      if decided >= 0 and (outcome is :joined or rng.chance(0.4)) {
        owner.send(Server.dates.record(id, outcome, days_ago(decided)))
      }
    }
  }

  owner
}
