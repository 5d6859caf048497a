import calls { Edit }
import tasks
import test_tabs { BrowserTab, css }
import server/scenarios { becomes_true, kill, start, wait }
import ./comparison
import ./costs
import ./main { play }
import ./scenes { TestStudio, date, days_ago, open_studio }
import ./studio { Timing }

with scenarios

test "the list has just the undecided who are nearing the end, most urgent first" with test_tabs {
  play(() => {
    studio = open_studio()
    expect studio.ann.open_tab("/calls").is_visible("There's nobody to call today.")
    for age in [22, 23, 31, 30] { _ = studio.enter("Aged {age}", studio.flyer, age) }
    visitor = studio.enter("Aged 29", studio.radio, 29)
    for days in [3, 20] { studio.record(visitor, :visited, days) }
    studio.record(studio.enter("Joiner", studio.flyer, 25), :joined, 1)
    studio.record(studio.enter("Decliner", studio.flyer, 25), :declined, 1)
    studio.set_aside(studio.enter("Twin", studio.flyer, 25))
    _ = studio.enter("Quiet", studio.flyer, 25, wants_no_calls: true)

    tab = studio.ann.open_tab("/calls")
    expect tab.texts(css(".to-call .name")) == ["Aged 30", "Aged 29", "Aged 23"]
    expect tab.texts(css(".days-left")) == ["Last day", "1 day left", "7 days left"]
    expect tab.is_visible("Radio · 2 visits, last on Feb 26")
    expect tab.texts(css("nav .badge")) == ["3"]
  })
}

test "the list follows the owner's span and notice" {
  play(() => {
    studio = open_studio()
    for age in [11, 12, 14, 15, 29] { _ = studio.enter("Aged {age}", studio.flyer, age) }
    _ = studio.owner.send(
      Server.studio.set_timing(
        Edit.of(Timing { span: 30, notice: 7 }, Timing { span: 14, notice: 2 })
      )
    )
    listed = studio.ann.send(Server.call_list.current()).to_call
    expect listed.map(it => "{it.details.name}: {it.days_left}") == ["Aged 14: 0", "Aged 12: 2"]
  })
}

test "two people work through the list together" with test_tabs {
  play(() => {
    studio = open_studio()
    _ = (studio.enter("Mia", studio.flyer, 28), studio.enter("Noor", studio.flyer, 27))
    (desk, office) = (studio.ann.open_tab("/calls"), studio.owner.open_tab("/calls"))
    desk.click("Log a call to Mia")
    desk.click("Left a message")
    desk.type("Note", "Try after six")
    desk.click("Save")
    expect becomes_true(5s, () => office.texts(css(".called .name")) == ["Mia"])
    expect office.has_text(css(".last-call"), "Left a message: Try after six (ann, Mar 1")
    expect office.texts(css("nav .badge")) == ["1"]

    // Noor joins at the office while Ann is still writing up her call.
    wait(1s)
    desk.click("Log a call to Noor")
    desk.click("Spoke to them")
    office.click("Record a date for Noor")
    office.click("Joined")
    office.click("Save")
    wait(5s)
    desk.click("Save")
    expect desk.is_visible("That's everyone called for today.")
    expect desk.texts(css("li .name")) == ["Mia"]
  })
}

test "someone who was called is back on the list after the studio's midnight" {
  play(() => {
    // It's just after 23:00 on February 28 in Hawaii.
    studio = open_studio()
    _ = studio.owner.send(Server.studio.set_zone(Edit.of(none, "Pacific/Honolulu")))
    studio.log_call(studio.enter("Mia", studio.flyer, 28), :no_answer)
    expect studio.ann.send(Server.call_list.current()).called_or_waiting.map(it => it.days_left)
      == [3]
    wait(1h)
    to_call = studio.ann.send(Server.call_list.current()).to_call
    expect to_call.map(it => it.days_left) == [2]
    studio.log_call(to_call[0].id, :spoke)
    called = studio.ann.send(Server.call_list.current()).called_or_waiting
    expect called[0].last_call?.happening is some(:called(:spoke, _))
  })
}

test "a pasted blank isn't shown as a phone, an email or a note" with test_tabs {
  play(() => {
    studio = open_studio()
    pasted = Details { name: "Mia", phone: "\u{a0}", email: "\u{a0}", note: "\u{a0}" }
    id = studio.enter_details(pasted, studio.flyer, 25)
    studio.log_call(id, :no_answer, note: "\u{a0}")
    tab = studio.ann.open_tab("/calls")
    for address in ["/calls", "/newcomers/{id}"] {
      tab.visit(address)
      expect tab.is_visible("No phone or email") and tab.count(css(".contact-links a")) == 0
      expect not tab.texts(css(".note")).any(note => note.is_blank() or note.contains("answer:"))
    }

    tab.visit("/add")
    tab.type("Name", "Mia")
    wait(1s)
    expect tab.texts(css(".suggestions p")) == ["Mia Feb 4, 2027"]
  })
}

// ## A day to call back

// Their last days are March 6, March 26 and March 2.
fn enter_bea(studio: TestStudio) -> Text { studio.enter("Bea", studio.flyer, 25) }
fn enter_cal(studio: TestStudio) -> Text { studio.enter("Cal", studio.flyer, 5) }
fn enter_dev(studio: TestStudio) -> Text { studio.enter("Dev", studio.flyer, 29) }

// Fills in the dialog for a call, which has to be open, and saves it.
fn save_call(tab: BrowserTab, outcome: Str, call_back: Str = "") {
  tab.click(outcome)
  if not call_back.is_empty() { tab.type("Day to call back (optional)", call_back) }
  tab.click("Save")
}

test "a day to call back runs from tomorrow to 60 days after the studio's today" with test_tabs {
  // It's still February 28 in Pago Pago.
  (zone, day, answer) = each(
    ("UTC", "2027-03-02", "No answer, to call back on Mar 2, 2027"),
    ("UTC", "2027-04-30", "No answer, to call back on Apr 30, 2027"),
    ("UTC", "2027-02-28", "Choose a day after today, Mar 1, 2027."),
    ("UTC", "2027-03-01", "Choose a day after today, Mar 1, 2027."),
    ("UTC", "2027-05-01", "That's more than 60 days after today."),
    ("Pacific/Pago_Pago", "2027-03-01", "No answer, to call back on Mar 1, 2027"),
    ("Pacific/Pago_Pago", "2027-04-30", "That's more than 60 days after today."),
  )
  play(() => {
    studio = open_studio()
    if zone != "UTC" {
      _ = studio.owner.send(Server.studio.set_zone(Edit.of(none, zone)))
    }

    tab = studio.ann.open_tab("/newcomers/{enter_bea(studio)}")
    tab.click("Log call")
    save_call(tab, "No answer", day)
    refusals = tab.texts(css(".field-error"))
    tab.reload()

    // The call is either refused or in her history, and never both.
    expect refusals + tab.texts(css(".history .note")) == [answer, "Entered, with the source Flyer"]
  })
}

test "each call's line in the history has its own day, whatever the outcome" with test_tabs {
  play(() => {
    studio = open_studio()
    bea = enter_bea(studio)
    studio.log_call(bea, :spoke, note: "After six", call_back: date(3, 3))
    studio.log_call(bea, :left_message, call_back: date(3, 5))
    studio.log_call(bea, :no_answer, note: "Rang twice")
    expect studio.ann.open_tab("/newcomers/{bea}").texts(css(".history .note")) == [
      "No answer: Rang twice",
      "Left a message, to call back on Mar 5, 2027",
      "Spoke to them, to call back on Mar 3, 2027: After six",
      "Entered, with the source Flyer",
    ]
  })
}

// Opens Calls afresh, and reads each card's part, name, days left and day to call back. It also
// checks the number beside Calls.
fn cards(studio: TestStudio) -> List<Text> {
  tab = studio.ann.open_tab("/calls")
  var found = List<Text>()
  for (part, label) in [("to-call", "To call"), ("called", "Waiting")] {
    for number in 1..=tab.count(css(".{part} > li")) {
      card = ".{part} > li:nth-child({number})"
      facts = [".name", ".days-left", ".call-back"].flat_map(it => tab.texts(css("{card} {it}")))
      found.push("{label}: {facts.join(", ")}")
    }
  }

  to_call = tab.count(css(".to-call > li"))
  expect tab.texts(css("nav .badge")).join("") == if to_call == 0 { "" } else { "{to_call}" }
  tab.close()
  found
}

test "someone who is nearing the end waits for their day, and a later call clears it"
    with test_tabs {
  play(() => {
    studio = open_studio()
    _ = enter_bea(studio)
    var tab = studio.ann.open_tab("/calls")
    tab.click("Log a call to Bea")
    save_call(tab, "Spoke to them", "2027-03-04")
    expect tab.texts(css("main h2")) == ["Called or waiting"]
    expect tab.has_text(css(".last-call"), "Spoke to them (ann, Mar 1")
    for left in [5, 4, 3] {
      expect cards(studio) == ["Waiting: Bea, {left} days left, Call back on Mar 4"]
      expect tab.is_visible("There's nobody to call today.")
      tab.close()
      wait(24h)
      tab = studio.ann.open_tab("/calls")
    }

    expect cards(studio) == ["To call: Bea, 2 days left, Call back on Mar 4"]
    tab.click("Log a call to Bea")
    save_call(tab, "No answer")
    tab.close()
    wait(14h + 55m)
    expect cards(studio) == ["Waiting: Bea, 2 days left"]
    wait(5m)
    expect cards(studio) == ["To call: Bea, 1 day left"]
  })
}

// This closes its tab, since one that's open makes days slow to simulate.
fn call_from_their_page(studio: TestStudio, id: Str, outcome: Str, call_back: Str = "") {
  tab = studio.ann.open_tab("/newcomers/{id}")
  tab.click("Log call")
  save_call(tab, outcome, call_back)
  tab.close()
}

test "someone early in their span is to call from their day until the next call" with test_tabs {
  play(() => {
    studio = open_studio()
    cal = enter_cal(studio)
    call_from_their_page(studio, cal, "Left a message", "2027-03-03")
    for _ in 1..=2 {
      expect cards(studio) == []
      wait(24h)
    }

    expect cards(studio) == ["To call: Cal, 23 days left, Call back on Mar 3"]
    wait(48h)
    expect cards(studio) == ["To call: Cal, 21 days left, Call back on Mar 3"]
    call_from_their_page(studio, cal, "Spoke to them")
    for _ in 5..=18 {
      expect cards(studio) == []
      wait(24h)
    }

    expect cards(studio) == ["To call: Cal, 7 days left"]
  })
}

test "a day after the span brings someone back to the list, and changes no figure" with test_tabs {
  play(() => {
    studio = open_studio()
    dev = enter_dev(studio)
    _ = studio.spend(studio.flyer, "90", date(1, 1), date(3, 31))
    studio.log_call(dev, :spoke, call_back: date(3, 10))
    for day in 1..=10 {
      expect cards(studio).join("; ") == match day {
        1 => "Waiting: Dev, 1 day left, Call back on Mar 10"
        2 => "Waiting: Dev, Last day, Call back on Mar 10"
        10 => "To call: Dev, Span over, Call back on Mar 10"
        else => ""
      }

      compared = studio.ann.send(Server.comparison.of_sources(none, :all_time))
      flyer = compared.sources.filter(row => row.id == studio.flyer)[0].tally
      expect (flyer.joined, flyer.counted) == (0, Int(day >= 2))
      if day < 10 { wait(24h) }
    }

    // Another call clears the day, so these are the figures with it and without it.
    (comparing, costing) =
      (Server.comparison.of_sources(none, :all_time), Server.costs.of_sources(none, :all_time))
    figures = (studio.owner.send(comparing), studio.owner.send(costing))
    studio.log_call(dev, :spoke)
    expect cards(studio) == []
    expect (studio.owner.send(comparing), studio.owner.send(costing)) == figures
  })
}

test "a second call replaces the day to call back, or clears it" with test_tabs {
  (second, days_waiting, card) = each(
    (some(date(3, 5)), 4, "To call: Bea, 1 day left, Call back on Mar 5"),
    (none, 1, "To call: Bea, 4 days left"),
  )
  play(() => {
    studio = open_studio()
    bea = enter_bea(studio)
    studio.log_call(bea, :spoke, call_back: date(3, 3))
    studio.log_call(bea, :spoke, call_back: second)
    for _ in 0..days_waiting {
      expect cards(studio) is [only] and only.starts_with("Waiting: Bea")
      wait(24h)
    }

    expect cards(studio) == [card]
  })
}

test "days to call back outlast a restart, and the earliest first contact is still first"
    with test_tabs {
  play(() => {
    studio = open_studio()
    _ = enter_bea(studio)
    for id in [enter_cal(studio), enter_dev(studio)] {
      studio.log_call(id, :spoke, call_back: date(3, 4))
    }

    kill()
    start([])
    wait(72h)
    expect cards(studio) == [
      "To call: Dev, Span over, Call back on Mar 4",
      "To call: Bea, 2 days left",
      "To call: Cal, 22 days left, Call back on Mar 4",
    ]
  })
}

test "a day to call back lists nobody who has decided, wants no calls or is set aside" {
  play(() => {
    studio = open_studio()
    ids = ["Joiner", "Decliner", "Quiet", "Aside", "Open"].map(
      it => studio.enter(it, studio.flyer, 5)
    )
    for id in ids { studio.log_call(id, :spoke, call_back: date(3, 2)) }

    studio.record(ids[0], :joined, 0)
    studio.record(ids[1], :declined, 0)
    quiet = Details { name: "Quiet" }
    _ = studio.edit_details(ids[2], quiet, Details { ..quiet, wants_no_calls: true })
    studio.set_aside(ids[3])
    wait(24h)
    list = studio.ann.send(Server.call_list.current())
    expect list.to_call.map(it => it.details.name) == ["Open"] and list.called_or_waiting.is_empty()
  })
}

test "a day to call back applies again once a join is removed" with test_tabs {
  play(() => {
    studio = open_studio()
    cal = enter_cal(studio)
    studio.log_call(cal, :spoke, note: "After six", call_back: date(3, 2))
    studio.record(cal, :joined, 0)
    wait(24h)
    expect cards(studio) == []
    studio.ann.send(Server.dates.take_back(cal, :joined, date(3, 1)))
    expect cards(studio) == ["To call: Cal, 24 days left, Call back on Mar 2"]
    expect studio.ann.open_tab("/calls").texts(css(".last-call")) is [last_call]
      and last_call.starts_with("Spoke to them: After six (")
  })
}

test "someone is to call on their day, even if a new time zone puts their call on it" {
  play(() => {
    studio = open_studio()
    _ = studio.owner.send(Server.studio.set_zone(Edit.of(none, "Pacific/Pago_Pago")))
    studio.log_call(enter_bea(studio), :spoke, call_back: date(3, 1))
    _ = studio.owner.send(Server.studio.set_zone(Edit.of("Pacific/Pago_Pago", "Europe/Oslo")))
    expect studio.ann.send(Server.call_list.current()).to_call.map(it => it.details.name) == ["Bea"]
  })
}

test "of two calls that are logged at once, the later in the history gives the day" {
  play(() => {
    studio = open_studio()
    (bea, both) = (enter_bea(studio), [copy studio.ann, copy studio.owner])
    _ = tasks.map_index(
      2,
      i => both[i].send(Server.call_list.log_call(bea, :spoke, "", date(3, 3 + i))),
    )
    lines = studio.profile(bea).history
    waiting = studio.ann.send(Server.call_list.current()).called_or_waiting
    expect lines.size == 3 and waiting.size == 1
    expect lines[0].happening is :called_with_day(_, _, day) and waiting[0].call_back == day
  })
}
