import calls { Edit }
import test_tabs { BrowserTab, css }
import server/scenarios { becomes_true, wait }
import ./corrections
import ./main { play }
import ./scenes { TestStudio, date, days_ago, open_studio }
import ./studio { Timing }

with scenarios

test "the list has just the undecided who are nearing the end, most urgent first" with test_tabs {
  play(() => {
    studio = open_studio()
    expect studio.ann.open_tab("/calls").is_visible("There's nobody to call today.")
    for age in [22, 23, 31, 30] { _ = studio.enter("Aged {age}", studio.flyer, age) }
    visitor = studio.enter("Aged 29", studio.radio, 29)
    for days in [3, 20] { studio.record(visitor, :visited, days) }
    studio.record(studio.enter("Joiner", studio.flyer, 25), :joined, 1)
    studio.record(studio.enter("Decliner", studio.flyer, 25), :declined, 1)
    studio.owner.send(
      Server.corrections.set_aside(studio.enter("Twin", studio.flyer, 25), "Entered twice")
    )
    quiet = Details { name: "Quiet", wants_no_calls: true }
    _ = studio.ann.send(Server.newcomers.add(quiet, studio.flyer, days_ago(25), false))

    tab = studio.ann.open_tab("/calls")
    expect tab.texts(css(".to-call .name")) == ["Aged 30", "Aged 29", "Aged 23"]
    expect tab.texts(css(".days-left")) == ["Last day", "1 day left", "7 days left"]
    expect tab.is_visible("Radio · 2 visits, last on Feb 26")
    expect tab.texts(css("nav .badge")) == ["3"]
  })
}

test "the list follows the owner's span and notice" {
  play(() => {
    studio = open_studio()
    for age in [11, 12, 14, 15, 29] { _ = studio.enter("Aged {age}", studio.flyer, age) }
    _ = studio.owner.send(
      Server.studio.set_timing(
        Edit.of(Timing { span: 30, notice: 7 }, Timing { span: 14, notice: 2 })
      )
    )
    listed = studio.ann.send(Server.call_list.current()).to_call
    expect listed.map(it => "{it.details.name}: {it.days_left}") == ["Aged 14: 0", "Aged 12: 2"]
  })
}

test "two people work through the list together" with test_tabs {
  play(() => {
    studio = open_studio()
    _ = (studio.enter("Mia", studio.flyer, 28), studio.enter("Noor", studio.flyer, 27))
    (desk, office) = (studio.ann.open_tab("/calls"), studio.owner.open_tab("/calls"))
    desk.click("Log a call to Mia")
    desk.click("Left a message")
    desk.type("Note", "Try after six")
    desk.click("Save")
    expect becomes_true(5s, () => office.texts(css(".called .name")) == ["Mia"])
    expect office.has_text(css(".last-call"), "Left a message: Try after six (ann, Mar 1")
    expect office.texts(css("nav .badge")) == ["1"]

    // Noor joins at the office while Ann is still writing up her call.
    wait(1s)
    desk.click("Log a call to Noor")
    desk.click("Spoke to them")
    office.click("Record a date for Noor")
    office.click("Joined")
    office.click("Save")
    wait(5s)
    desk.click("Save")
    expect desk.is_visible("That's everyone called for today.")
    expect desk.texts(css("li .name")) == ["Mia"]
  })
}

test "someone who was called is back on the list after the studio's midnight" {
  play(() => {
    // It's just after 23:00 on February 28 in Hawaii.
    studio = open_studio()
    _ = studio.owner.send(Server.studio.set_zone(Edit.of(none, "Pacific/Honolulu")))
    studio.ann.send(
      Server.call_list.log_call(studio.enter("Mia", studio.flyer, 28), :no_answer, "")
    )
    expect studio.ann.send(Server.call_list.current()).called_today.map(it => it.days_left) == [3]
    wait(1h)
    to_call = studio.ann.send(Server.call_list.current()).to_call
    expect to_call.map(it => it.days_left) == [2]
    studio.ann.send(Server.call_list.log_call(to_call[0].id, :spoke, ""))
    called = studio.ann.send(Server.call_list.current()).called_today
    expect called[0].last_call?.happening is some(:called(:spoke, _))
  })
}

test "a pasted blank isn't shown as a phone, an email or a note" with test_tabs {
  play(() => {
    studio = open_studio()
    pasted = Details { name: "Mia", phone: "\u{a0}", email: "\u{a0}", note: "\u{a0}" }
    id = studio.ann.send(Server.newcomers.add(pasted, studio.flyer, days_ago(25), false))
    studio.ann.send(Server.call_list.log_call(id, :no_answer, "\u{a0}"))
    tab = studio.ann.open_tab("/calls")
    for address in ["/calls", "/newcomers/{id}"] {
      tab.visit(address)
      expect tab.is_visible("No phone or email") and tab.count(css(".contact-links a")) == 0
      expect not tab.texts(css(".note")).any(note => note.is_blank() or note.contains("answer:"))
    }

    tab.visit("/add")
    tab.type("Name", "Mia")
    wait(1s)
    expect tab.texts(css(".namesakes p")) == ["Mia Feb 4, 2027"]
  })
}

// ## A day to call back

// Her last day is March 6.
fn enter_bea(studio: TestStudio) -> Text { studio.enter("Bea", studio.flyer, 25) }

// Fills in the dialog for a call, which has to be open, and saves it.
fn save_call(tab: BrowserTab, outcome: Str, call_back: Str = "") {
  tab.click(outcome)
  if not call_back.is_empty() { tab.type("Day to call back (optional)", call_back) }
  tab.click("Save")
}

test "a day to call back runs from tomorrow to 60 days after the studio's today" with test_tabs {
  // It's still February 28 in Pago Pago.
  (zone, day, answer) = each(
    ("UTC", "2027-03-02", "No answer, to call back on Mar 2, 2027"),
    ("UTC", "2027-04-30", "No answer, to call back on Apr 30, 2027"),
    ("UTC", "2027-02-28", "Choose a day after today, Mar 1, 2027."),
    ("UTC", "2027-03-01", "Choose a day after today, Mar 1, 2027."),
    ("UTC", "2027-05-01", "That's more than 60 days after today."),
    ("Pacific/Pago_Pago", "2027-03-01", "No answer, to call back on Mar 1, 2027"),
    ("Pacific/Pago_Pago", "2027-04-30", "That's more than 60 days after today."),
  )
  play(() => {
    studio = open_studio()
    if zone != "UTC" {
      _ = studio.owner.send(Server.studio.set_zone(Edit.of(none, zone)))
    }

    tab = studio.ann.open_tab("/newcomers/{enter_bea(studio)}")
    tab.click("Log call")
    save_call(tab, "No answer", day)
    refusals = tab.texts(css(".field-error"))
    tab.reload()

    // The call is either refused or in her history, and never both.
    expect refusals + tab.texts(css(".history .note")) == [answer, "Entered, with the source Flyer"]
  })
}

test "each call's line in the history has its own day, whatever the outcome" with test_tabs {
  play(() => {
    studio = open_studio()
    bea = enter_bea(studio)
    studio.ann.send(Server.call_list.log_call(bea, :spoke, "After six", date(3, 3)))
    studio.ann.send(Server.call_list.log_call(bea, :left_message, "", date(3, 5)))
    studio.ann.send(Server.call_list.log_call(bea, :no_answer, "Rang twice"))
    expect studio.ann.open_tab("/newcomers/{bea}").texts(css(".history .note")) == [
      "No answer: Rang twice",
      "Left a message, to call back on Mar 5, 2027",
      "Spoke to them, to call back on Mar 3, 2027: After six",
      "Entered, with the source Flyer",
    ]
  })
}
