// These tests break each rule in rules.stet on purpose. The mutations never do, so nothing else
// would notice if a rule were weakened or removed.
import ../share/happenings { Happening }
import ./expense { Voiding }
import ./lead { Correction, Timeline }

const now = january(20).start_of_day()

fn january(day: Int) -> Date { Date.of(2027, 1, day) else panic("January has no such day") }

fn correction(source_id: Text, author_id: Text = "ann") -> Correction {
  Correction { source_id, reason: "Misheard", author_id, at: now }
}

fn entry(
  author_id: Text,
  happening: Happening = :details_changed,
  at: Moment = now,
) -> Private<Entry> {
  Private(team, Entry { happening, author_id, at })
}

fn contact(name: Str, phone: Str = "5551234567", wants_no_calls: Bool = false) -> Private<Contact> {
  Private(team, Contact { name, phone, email: "", note: "", wants_no_calls })
}

fn saved_studio() -> State {
  var saved = State {}
  saved.sources.insert("flyer", Source { name: "Flyer" })
  saved.sources.insert("radio", Source { name: "Radio", former_names: ["FM"] })
  saved.sources.insert("fair", Source { name: "Fair", is_retired: true })
  saved.leads.insert("1", Lead {
    entered_source_id: "flyer",
    corrections: [correction("radio", "bo")],
    dates: Timeline { first_contact: january(10) },
  })

  saved.contacts.insert("1", contact("Jo Li"))
  saved.history.insert(("1", "a"), entry("bo"))
  saved
}

// Returns whether the rules let Ann make this edit, if she has this role.
fn is_allowed(before: State, role: Role, make_edit: fn(edit State)) -> Bool {
  var after = copy before, tx = saved_state.fake_tx("ann", now, role.rank())
  make_edit(edit after)
  saved_state.run_rules(before, after, edit tx)
  tx.broken_rule is none
}

fn who_may(make_edit: fn(edit State)) -> List<Role> {
  Role.all.filter(role => is_allowed(saved_studio(), role, make_edit))
}

// The change is noted in the history, so that it's only the change itself that may be refused.
fn who_may_change_lead(change: fn(edit Lead)) -> List<Role> {
  who_may(db => {
    _ = db.leads.update("1", change)
    db.history.insert(("1", "b"), entry("ann"))
  })
}

fn who_may_add(added: Lead) -> List<Role> {
  who_may(db => {
    db.leads.insert("2", added)
    db.contacts.insert("2", contact("Mia"))
    db.history.insert(("2", "a"), entry("ann"))
  })
}

test "only an owner can set someone else's name" {
  expect who_may(db => db.names.put("ann", "Ann")) == [:front_desk, :owner]
  expect who_may(db => db.names.put("bo", "Bo")) == [:owner]
}

test "only an owner can change the list of sources, and nobody can delete one" {
  expect who_may(db => db.sources.put("poster", Source { name: "Poster" })) == [:owner]
  renamed = Source { name: "Poster", former_names: ["Flyer"] }
  expect who_may(db => db.sources.put("flyer", renamed)) == [:owner]
  expect who_may(db => db.sources.remove("flyer")) == []
}

test "nobody can hide a source's former name, or make one up" {
  cases: List<(Text, List<Text>, List<Role>)> = [
    ("Podcast", ["FM", "Radio"], [:owner]),
    ("Podcast", ["FM"], []),
    ("Podcast", ["Radio"], []),
    ("Podcast", ["Radio", "FM"], []),
    ("Podcast", ["FM", "Podcast"], []),
    ("Radio", [], []),
    ("Radio", ["FM", "AM"], []),
  ]
  for (name, former_names, allowed) in cases {
    expect who_may(db => db.sources.put("radio", Source { name, former_names })) == allowed
  }

  expect who_may(db => db.sources.put("new", Source { name: "New", former_names: ["Old"] })) == []
}

test "only an owner can change the settings" {
  expect who_may(db => { db.span = 14 }) == [:owner]
  expect who_may(db => { db.notice = 3 }) == [:owner]
  expect who_may(db => { db.zone = "Europe/Oslo" }) == [:owner]
}

test "only an owner can correct a source, and only in their own name, at the real time" {
  expect who_may_change_lead(it => it.corrections.push(correction("flyer"))) == [:owner]
  expect who_may_change_lead(it => it.corrections.push(correction("flyer", "bo"))) == []
  backdated = Correction { ..correction("flyer"), at: now - 1h }
  expect who_may_change_lead(it => it.corrections.push(backdated)) == []
}

test "nobody can hide a correction" {
  expect who_may_change_lead(it => { it.entered_source_id = "radio" }) == []
  expect who_may_change_lead(it => it.corrections.clear()) == []
  expect who_may_change_lead(it => { it.corrections[0] = correction("flyer") }) == []
  expect who_may(db => {
    db.leads.remove("1")
    db.history.insert(("1", "b"), entry("ann"))
  }) == []
}

test "a newcomer's source is on the list" {
  dates = Timeline { first_contact: january(20) }
  expect who_may_add(Lead { entered_source_id: "flyer", dates }) == [:front_desk, :owner]
  expect who_may_add(Lead { entered_source_id: each("fair", "unknown"), dates }) == []
  expect who_may_add(Lead { entered_source_id: "flyer", corrections: [correction("radio")], dates })
    == []
  expect who_may_change_lead(it => it.corrections.push(correction("unknown"))) == []
}

test "only an owner can set an entry aside" {
  expect who_may_change_lead(it => { it.is_set_aside = true }) == [:owner]
}

test "each date is from the first contact to today" {
  (day, is_fine) = each((9, false), (10, true), (20, true), (21, false))
  allowed: List<Role> = if is_fine { [:front_desk, :owner] } else { [] }
  expect who_may_change_lead(it => it.dates.visits.push(january(day))) == allowed
  expect who_may_change_lead(it => { it.dates.joined = january(day) }) == allowed
  expect who_may_change_lead(it => { it.dates.declined = january(day) }) == allowed
  expect who_may_change_lead(it => { it.dates.first_contact = january(21) }) == []
}

// Whether even an owner may make this change, to a lead that `prepare` has set up.
fn may_follow(prepare: fn(edit Lead), change: fn(edit Lead)) -> Bool {
  var before = saved_studio()
  _ = before.leads.update("1", prepare)
  is_allowed(before, :owner, db => {
    _ = db.leads.update("1", change)
    db.history.insert(("1", "b"), entry("ann"))
  })
}

test "a join or a decline can be removed, but not overwritten" {
  days: List<(Date?, Bool)> = [(none, true), (january(15), true), (january(14), false)]
  for (day, is_fine) in days {
    expect may_follow(it => { it.dates.joined = january(15) }, it => { it.dates.joined = day })
      == is_fine
    expect may_follow(it => { it.dates.declined = january(15) }, it => { it.dates.declined = day })
      == is_fine
  }
}

fn set_aside(edit lead: Lead) { lead.is_set_aside = true }

test "an entry that's set aside can only be brought back" {
  expect may_follow(set_aside, it => { it.is_set_aside = false })
  expect not may_follow(set_aside, it => it.dates.visits.push(january(15)))
  expect not may_follow(set_aside, it => it.corrections.push(correction("flyer")))
}

test "the history misses no change of date, and can't be rewritten" {
  expect who_may(db => {
    _ = db.leads.update("1", it => { it.dates.joined = january(15) })
  }) == []

  expect who_may(db => db.history.remove(("1", "a"))) == []
  expect who_may(db => db.history.put(("1", "a"), entry("ann"))) == []
}

test "a history line has its real author and time" {
  expect who_may(db => db.history.insert(("1", "b"), entry("ann"))) == [:front_desk, :owner]
  for forged in [entry("bo"), entry(""), entry("ann", at: now - 1ms), entry("ann", at: now + 1ms)] {
    expect who_may(db => db.history.insert(("1", "b"), forged)) == []
  }
}

fn who_may_edit(edited: Private<Contact>, lines: [Happening], under: Str = "1") -> List<Role> {
  who_may(db => {
    db.contacts.put("1", edited)
    for i, happening in lines { db.history.insert((under, "b{i}"), entry("ann", happening)) }
  })
}

test "renaming a newcomer takes a line in their own history, with both names" {
  (al, renamed) = (contact("Al Li"), Happening.renamed("Jo Li", "Al Li"))
  expect who_may_edit(al, [renamed]) == [:front_desk, :owner]
  expect who_may_edit(al, []) == []
  expect who_may_edit(al, [renamed], under: "2") == []
  expect who_may_edit(al, [:details_changed]) == []
  expect who_may_edit(al, [:renamed("Al Li", "Al Li"), :renamed("Jo Li", "Jo Li")]) == []
}

test "any other edit takes a new line too, and an old one won't do" {
  renamed = Happening.renamed("Jo Li", "Al Li")
  expect who_may_edit(contact("Jo Li", ""), []) == []
  expect who_may_edit(contact("Al Li", ""), [renamed]) == []
  expect who_may_edit(contact("Al Li", ""), [renamed, :details_changed]) == [:front_desk, :owner]
}

test "a line about taking a request for no calls covers that edit, and no other" {
  uncalled = Contact {
    name: "Jo Li",
    phone: "5551234567",
    email: "",
    note: "",
    wants_no_calls: true,
  }

  expect who_may_edit(Private(team, uncalled), [:took_no_calls]) == [:front_desk, :owner]
  expect who_may_edit(Private(team, uncalled), []) == []
  expect who_may_edit(Private(team, Contact { ..uncalled, phone: "" }), [:took_no_calls]) == []
}

// Whether Ann may change the day to call back from January 25 to `day`, and add this line.
fn may_call_back(day: Date?, line: Happening, under: Str = "1") -> Bool {
  var before = saved_studio()
  _ = before.leads.update("1", it => { it.call_back = january(25) })
  before.history.insert(("1", "b"), entry("bo", :called_with_day(:spoke, "", january(25))))
  put_second(edit before, contact("Mia"))
  is_allowed(before, :front_desk, db => {
    _ = db.leads.update("1", it => { it.call_back = day })
    db.history.insert((under, "c"), entry("ann", line))
  })
}

test "a new call sets the day to call back or clears it, and nothing else does" {
  (no_day, with_day) =
    (Happening.called(:spoke, ""), Happening.called_with_day(:spoke, "", january(22)))
  expect may_call_back(january(22), with_day) and may_call_back(none, no_day)
  expect not may_call_back(january(25), with_day) and not may_call_back(january(25), no_day)
  expect not may_call_back(january(23), with_day) and not may_call_back(none, with_day)
  expect not may_call_back(january(22), :details_changed)
  expect not may_call_back(none, :details_changed)
  expect not may_call_back(none, no_day, under: "2")
}

test "a new day to call back is from 1 to 60 days after today" {
  (days, is_fine) = each((0, false), (1, true), (60, true), (61, false))
  day = january(20).plus_days(days) else panic("that's in the calendar")
  expect may_call_back(day, :called_with_day(:spoke, "", day)) == is_fine
}

fn put_second(edit db: State, person: Private<Contact>, is_set_aside: Bool = false) {
  dates = Timeline { first_contact: january(20) }
  db.leads.put("2", Lead { entered_source_id: "flyer", dates, is_set_aside })
  db.contacts.put("2", person)
  db.history.insert(("2", "{db.history.size()}"), entry("ann"))
}

test "nobody is saved without their details" {
  expect who_may(db => db.contacts.remove("1")) == []
  expect who_may(db => {
    put_second(edit db, contact("Mia"))
    db.contacts.remove("2")
  }) == []
}

test "nobody is entered twice" {
  expect who_may(db => put_second(edit db, contact("JO LI", "555 123 4567"))) == []
  for other in [contact("Al Li"), contact("Jo Li", "")] {
    expect who_may(db => put_second(edit db, other)) == [:front_desk, :owner]
  }
}

test "no entry becomes a duplicate, though one that already is can be edited or set aside" {
  // These are the second Jo Li's phone and whether she's set aside, before the change and after.
  (was, now_is, is_fine) = each(
    (("", false), ("5551234567", false), false),
    (("", false), ("5557654321", false), true),
    (("", true), ("5551234567", true), true),
    (("", true), ("", false), true),
    (("5551234567", true), ("5551234567", false), false),
    (("5551234567", false), ("555-123-4567", false), true),
    (("5551234567", false), ("5551234567", true), true),
    (("", false), ("+1 5551234567", false), false),
    (("+1 5551234567", false), ("+1 555 123 4567", false), true),
  )
  var before = saved_studio()
  put_second(edit before, contact("Jo Li", was.0), was.1)
  expect is_allowed(before, :owner, db => put_second(edit db, contact("Jo Li", now_is.0), now_is.1))
    == is_fine
}

test "a new request for no calls is only saved on an entry that's in use" {
  // These are whether Mia has asked and whether she's set aside, before the change and after.
  (was, now_is, is_fine) = each(
    ((false, false), (true, false), true),
    ((false, true), (true, true), false),
    ((false, false), (true, true), false),
    ((true, true), (true, true), true),
    ((true, true), (false, true), true),
  )
  var before = saved_studio()
  put_second(edit before, contact("Mia", wants_no_calls: was.0), was.1)
  edited = contact("Mia", "", wants_no_calls: now_is.0)
  expect is_allowed(before, :owner, db => put_second(edit db, edited, now_is.1)) == is_fine
}

const bill = Expense {
  source_id: "fair",
  amount: 7500,
  first_day: january(30),
  last_day: january(31),
  note: "",
  author_id: "ann",
  at: now,
}

const voided_by_ann = Voiding { reason: "Wrong source", author_id: "ann", at: now }

fn who_may_record(added: Expense, whose: Str = owners) -> List<Role> {
  who_may(db => db.expenses.insert("e", Private(whose, added)))
}

test "only an owner can record an expense, and only in their own name, at the real time" {
  expect who_may_record(bill) == [:owner]
  expect who_may_record(bill, whose: team) == []
  expect who_may_record(Expense { ..bill, author_id: "bo" }) == []
  expect who_may_record(Expense { ..bill, at: now - 1ms }) == []
  expect who_may_record(Expense { ..bill, voiding: voided_by_ann }) == []
}

test "an expense's source is on the list, and it ends within 366 days of today" {
  expect who_may_record(Expense { ..bill, source_id: "unknown" }) == []
  for days in [366, 367] {
    last_day = january(20).plus_days(days) else panic("that's in the calendar")
    expect who_may_record(Expense { ..bill, last_day }).is_empty() == (days == 367)
  }
}

// With no `changed`, the expense is deleted.
fn who_may_change_expense(was: Expense, changed: Expense?) -> List<Role> {
  var before = saved_studio()
  before.expenses.insert("e", Private(owners, was))
  Role.all.filter(role => is_allowed(before, role, db => {
    if changed is some(it) {
      db.expenses.put("e", Private(owners, it))
    } else {
      db.expenses.remove("e")
    }
  }))
}

test "only an owner can void an expense, with a reason, in their own name, at the real time" {
  expect who_may_change_expense(bill, Expense { ..bill, voiding: voided_by_ann }) == [:owner]
  voiding = each(
    Voiding { ..voided_by_ann, reason: " " },
    Voiding { ..voided_by_ann, author_id: "bo" },
    Voiding { ..voided_by_ann, at: now - 1ms },
  )
  expect who_may_change_expense(bill, Expense { ..bill, voiding }) == []
}

test "no expense is edited, deleted, brought back or voided again" {
  voided = Expense { ..bill, voiding: voided_by_ann }
  expect who_may_change_expense(bill, none) == []
  expect who_may_change_expense(bill, Expense { ..bill, note: "Edited" }) == []
  expect who_may_change_expense(bill, Expense { ..voided, amount: 1 }) == []
  expect who_may_change_expense(voided, bill) == []
  voided_by_bo = Expense { ..bill, voiding: Voiding { ..voided_by_ann, author_id: "bo" } }
  expect who_may_change_expense(voided_by_bo, voided) == []
}

test "the studio's day turns at its own midnight, whatever the clocks have done" {
  midnights: List<(Text, Str, Str)> = [
    ("America/New_York", "2027-03-14T05:00:00Z", "2027-03-14"),
    ("America/New_York", "2027-03-15T04:00:00Z", "2027-03-15"),
    ("America/New_York", "2027-11-08T05:00:00Z", "2027-11-08"),
    ("Pacific/Kiritimati", "2027-12-31T10:00:00Z", "2028-01-01"),
    ("Europe/Oslo", "2060-06-30T22:00:00Z", "2060-07-01"),
  ]
  for (zone, instant, day) in midnights {
    (studio, midnight) = (State { zone }, time.parse(instant) else panic("that's no time"))
    expect "{studio.today(midnight)}" == day
    expect studio.today(midnight - 1ms).plus_days(1) == studio.today(midnight)
  }
}
