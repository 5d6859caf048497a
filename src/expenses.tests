import calls { Edit }
import tasks
import test_tabs { BrowserTab, css }
import server/scenarios { anonymous, becomes_true, kill, start, wait }
import ./account { signed_in }
import ./costs
import ./main { play }
import ./people { invited }
import ./scenes { date, open_studio, table_rows }

with scenarios

test "an expense's days may reach each limit" {
  (first, last) = each(
    (date(1, 1, 2026), date(1, 1)),
    (date(3, 1, 2028), date(3, 1, 2028)),
    (date(1, 1, 2000), date(1, 1, 2000)),
  )
  play(() => {
    studio = open_studio()
    _ = studio.spend(studio.radio, "75", first, last)
    expect studio.owner.send(Server.expenses.list()).map(it => (it.first_day, it.last_day))
      == [(first, last)]
  })
}

test "days past a limit are refused, with the reason" {
  (first, last, reason) = each(
    (date(1, 1, 2026), date(1, 2), "at most 366 days"),
    (date(3, 2, 2028), date(3, 2, 2028), "366 days after today"),
    (date(2, 1, 2028), date(3, 2, 2028), "366 days after today"),
    (date(12, 31, 1999), date(1, 1, 2000), "before 2000"),
    (date(1, 2), date(1, 1), "before the first"),
  )
  play(() => {
    studio = open_studio()
    expect studio.spend(studio.radio, "75", first, last) fails e and e.message.contains(reason)
    expect studio.owner.send(Server.expenses.list()).is_empty()
  })
}

test "an expense's source may be retired or renamed, but has to be on the list" {
  play(() => {
    studio = open_studio()
    studio.retire(studio.radio)
    _ = studio.spend(studio.radio, "75", date(1, 1), date(1, 1))
    expect studio.spend("unknown", "75", date(1, 1), date(1, 1)) fails e and e.kind is :not_found
    studio.rename(studio.radio, "Radio", "Podcast")
    expect studio.owner.send(Server.expenses.list()).map(it => it.source)
      == ["Podcast (formerly Radio)"]
  })
}

test "the front desk and a stranger can't see the costs or the list, or record or void" {
  play(() => {
    studio = open_studio()
    id = studio.spend(studio.radio, "75", date(1, 1), date(1, 1))
    listed = studio.owner.send(Server.expenses.list())
    for (caller, status) in [(studio.ann, 403), (anonymous(), 401)] {
      recording = Server.expenses.record(studio.radio, "75", date(1, 1), date(1, 1))
      expect caller.post_call(recording).status() == status
      expect caller.post_call(Server.costs.of_sources(none, :all_time)).status() == status
      expect caller.post_call(Server.expenses.list()).status() == status
      expect caller.post_call(Server.expenses.void(id, "Why not")).status() == status
      expect caller.post_call(Server.expenses.void("unknown", "Why not")).status() == status
    }

    expect studio.owner.send(Server.expenses.list()) == listed
  })
}

test "of two owners who void an expense at once, just one does" {
  play(() => {
    (studio, (bob, _)) = (open_studio(), invited("bob", :owner))
    id = studio.spend(studio.radio, "75", date(1, 1), date(1, 1))
    (both, names) = ([copy studio.owner, bob], ["Owner", "bob"])
    replies = tasks.map_index(2, i => both[i].post_call(Server.expenses.void(id, "Reason {i}")))
    expect replies.count(it => it.status() == 200) == 1
    winner = replies.find_where(it => it.status() == 200) else panic("one was accepted")
    shown =
      studio.owner.send(Server.expenses.list())[0].voiding.map(it => "{it.author}: {it.reason}")
    expect shown == "{names[winner]}: Reason {winner}"
  })
}

// ## On the screen

fn fill_in(tab: BrowserTab, amount: Str, note: Str = "", source: Str = "Radio") {
  tab.click("Record an expense")
  tab.type("Spent on", source)
  tab.type("Amount", amount)
  tab.type("First day", "2027-01-01")
  tab.type("Last day", "2027-01-31")
  tab.type("Note (optional)", note)
}

test "Costs lists each expense, last recorded first, with who recorded it and when" with test_tabs {
  play(() => {
    studio = open_studio()
    studio.retire(studio.flyer)
    tab = invited("pat", :owner).0.open_tab("/")
    tab.click("Costs")
    expect tab.is_visible("No expense has been recorded yet.")
    fill_in(tab, "1,200.5", note: " Printing ", source: "Flyer (retired)")
    tab.click("Save expense")
    wait(1h)
    _ = studio.spend(studio.radio, "0.01", date(5, 1), date(5, 1))
    _ = studio.spend(studio.radio, "1,000,000.00", date(5, 1, 2026), date(5, 1, 2026))
    tab.reload()
    expect table_rows(tab, 5, inside: ".expenses") == [
      "Radio | 1,000,000.00 | May 1, 2026 |  | Owner · Mar 1, 2027, 10:00 AM",
      "Radio | 0.01 | May 1, 2027 |  | Owner · Mar 1, 2027, 10:00 AM",
      "Flyer | 1,200.50 | Jan 1, 2027 to Jan 31, 2027 | Printing | pat · Mar 1, 2027, 9:00 AM",
    ]
  })
}

test "the form says why it refuses an amount, a day or a note, and saves nothing" with test_tabs {
  play(() => {
    studio = open_studio()
    tab = studio.owner.open_tab("/costs")
    for amount in ["0", "-5", "1.005", "12,50", "$5", "1000000.01"] {
      fill_in(tab, amount)
      tab.click("Save expense")
      expect tab.has_text(css(".field-error"), "Enter 0.01 to 1,000,000.00")
      tab.click("Cancel")
    }

    fill_in(tab, "75", note: "é".repeat(201))
    tab.click("Save expense")
    expect tab.texts(css(".field-error")) == ["Keep the note to 200 characters."]
    tab.type("Note (optional)", "é".repeat(200))
    tab.type("Last day", "2026-12-31")
    tab.click("Save expense")
    expect tab.texts(css(".field-error")) == ["The last day can't be before the first."]
    expect studio.owner.send(Server.expenses.list()).is_empty()
    tab.type("Last day", "2027-01-01")
    tab.click("Save expense")
    expect studio.owner.send(Server.expenses.list()).size == 1
  })
}

test "voiding needs a reason, and a second owner can't change it" with test_tabs {
  play(() => {
    studio = open_studio()
    _ = studio.spend(studio.radio, "160", date(12, 31, 2026), date(12, 31, 2026))
    wait(1h)
    (pat, other) = (invited("pat", :owner).0.open_tab("/costs"), studio.owner.open_tab("/costs"))
    pat.click("Void 160.00 on Radio, Dec 31, 2026")
    other.click("Void 160.00 on Radio, Dec 31, 2026")
    pat.type("Why?", " ")
    pat.click("Void expense")
    expect pat.is_visible("Say why it's being voided.")
    expect studio.owner.send(Server.expenses.list())[0].voiding is none
    pat.type("Why?", "Wrong source")
    pat.click("Void expense")
    wait(1m)
    other.type("Why?", "Too much")
    other.click("Void expense")
    expect other.is_visible("pat has already voided this expense.")
    pat.reload()
    expect table_rows(pat, 6, inside: ".expenses") == [
      "Radio | 160.00 | Dec 31, 2026 |  | Owner · Mar 1, 2027, 9:00 AM | Wrong source pat · Mar 1, 2027, 10:00 AM",
    ]
  })
}

test "a reason for voiding may have 200 characters, and no more" with test_tabs {
  play(() => {
    studio = open_studio()
    id = studio.spend(studio.radio, "160", date(12, 31, 2026), date(12, 31, 2026))
    tab = studio.owner.open_tab("/costs")
    tab.click("Void 160.00 on Radio, Dec 31, 2026")
    tab.type("Why?", "é".repeat(201))
    tab.click("Void expense")
    expect tab.texts(css(".field-error")) == ["Keep the reason to 200 characters."]

    // The server refuses it too, from a caller that isn't the form.
    too_long = "\{\"id\": \"{id}\", \"reason\": \"{"é".repeat(201)}\"}"
    expect studio.owner.post("/_calls/expenses/void", too_long).contains("200 characters")
    expect studio.owner.send(Server.costs.of_sources(none, :all_time)).total.counted_cents == 16_000

    tab.type("Why?", "é".repeat(200))
    tab.click("Void expense")
    expect studio.owner.send(Server.expenses.list())[0].voiding?.reason == "é".repeat(200)
    expect studio.owner.send(Server.costs.of_sources(none, :all_time)).total.counted_cents == 0
  })
}

test "an expense whose reply is lost is saved once, and outlasts a restart" with test_tabs {
  play(() => {
    tab = open_studio().owner.open_tab("/costs")
    fill_in(tab, "75")
    tab.set_network(:lost_reply(1))
    tab.click("Save expense")
    expect becomes_true(30s, () => not tab.is_visible("Save expense"))
    kill()
    start([])
    tab.reload()
    expect table_rows(tab, 2, inside: ".expenses") == ["Radio | 75.00"]
  })
}

test "the front desk has no link to Costs, and can't open it" with test_tabs {
  play(() => {
    tab = open_studio().ann.open_tab("/")
    expect tab.count(css("a[href^='/costs']")) == 0
    tab.visit("/costs")
    expect tab.is_visible("Only the owner can see or change spending.")
  })
}

test "a studio with no sources is told to list some first" with test_tabs {
  play(() => {
    tab = signed_in("owner").open_tab("/costs")
    expect tab.is_visible("List your sources") and not tab.is_visible("Record an expense")
  })
}
