import tasks
import test_tabs { css }
import server/scenarios { anonymous, kill, start, wait }
import ./account { joined }
import ./corrections
import ./main { play }
import ./profile
import ./scenes { days_ago, open_studio }
import ./sources

with scenarios

const mia = Details { name: "Mia Park", phone: "555 010 2030", email: "mia@example.com" }

test "the front desk enters a newcomer, and mends their details" with test_tabs {
  play(() => {
    tab = open_studio().ann.open_tab("/add")
    expect tab.value("First contact") == "2027-03-01"
    tab.type("Name", " Mia Prak ")
    tab.type("Phone", "555")
    tab.click("Radio")
    tab.click("Save newcomer")
    expect tab.is_visible("Enter a phone number, or leave this blank.")
    tab.type("Phone", "555 010 2030")
    tab.click("Save newcomer")
    expect tab.is_visible("Radio · first contact Mar 1, 2027")
    expect tab.attribute("555 010 2030", "href") == "tel:5550102030"

    tab.click("Edit details")
    tab.type("Name", "Mia Park")
    tab.type("Email", "mia@example.com")
    tab.click("Save")
    expect tab.texts(css("h1")) == ["Mia Park"] and tab.is_visible("mia@example.com")
    expect tab.texts(css(".history p")) == [
      "Changed the contact details",
      "Changed the name from Mia Prak to Mia Park",
      "Entered, with the source Radio",
    ]
  })
}

test "a source that's retired isn't offered, and is refused from an old screen" with test_tabs {
  play(() => {
    studio = open_studio()
    studio.owner.send(Server.sources.set_retired(studio.flyer, true))
    expect studio.ann.open_tab("/add").texts(css(".choices label")) == ["Radio"]
    expect studio.enter("Mia", studio.flyer, 0) fails e
      and e.message == "Flyer has been retired. Choose another source."
    expect studio.enter("Mia", "made-up", 0) fails e and e.message == "There's no such source."
  })
}

test "a first contact can't be tomorrow, or in a mistyped year" {
  play(() => {
    studio = open_studio()
    expect studio.enter("Mia", studio.flyer, -1) fails e
      and e.message == "That day hasn't come yet."
    expect studio.enter("Mia", studio.flyer, 730_000) fails e
      and e.message.contains("Check the year")
  })
}

test "nobody is entered twice, but namesakes and families are welcome" {
  play(() => {
    studio = open_studio()
    _ = studio.ann.send(Server.newcomers.add(mia, studio.flyer, days_ago(3), false))
    cases = [
      (Details { name: "mia park", phone: "(555) 010-2030" }, true),
      (Details { name: "Mia Park", email: "MIA@example.com" }, true),
      (Details { name: "Mia Park", phone: "555 010 9999" }, false),
      (Details { ..mia, name: "Jun Park" }, false),
    ]
    for (details, is_refused) in cases {
      again = Server.newcomers.add(details, studio.radio, days_ago(0), false)
      expect (studio.ann.send(again) fails _) == is_refused
    }
  })
}

test "someone whose entry was set aside can be entered afresh" {
  play(() => {
    studio = open_studio()
    entering = Server.newcomers.add(mia, studio.flyer, days_ago(0), false)
    id = studio.ann.send(entering)
    studio.owner.send(Server.corrections.set_aside(id, "A muddle"))
    expect studio.ann.send(entering) != id
  })
}

test "of three people who enter the same newcomer at once, one succeeds" {
  play(() => {
    studio = open_studio()
    desks = [copy studio.ann, copy studio.owner, joined("bo")]
    entering = Server.newcomers.add(mia, studio.flyer, days_ago(0), false)
    replies = tasks.map_index(desks.size, i => desks[i].post_call(entering))
    expect replies.count(reply => reply.status() == 200) == 1
  })
}

test "a newcomer is entered once, even if the call is sent again after a restart" {
  play(() => {
    studio = open_studio()
    same_call = studio.ann.with_header("idempotency-key", "k1")
    entering = Server.newcomers.add(mia, studio.flyer, days_ago(0), false)
    id = same_call.send(entering)
    kill()
    start([])
    expect same_call.send(entering) == id
    expect studio.ann.send(Server.profile.of(id)).details == mia
    expect anonymous().send(Server.profile.of(id)) fails e and e.kind is :signed_out
  })
}

test "an edit from a screen that's out of date doesn't undo a colleague's" {
  play(() => {
    studio = open_studio()
    id = studio.ann.send(Server.newcomers.add(mia, studio.flyer, days_ago(0), false))
    _ = studio.owner.send(Server.newcomers.update(id, Edit.of(mia, Details {
      ..mia,
      wants_no_calls: true,
    })))

    late = Edit.of(mia, Details { ..mia, note: "Likes yoga" })
    expect studio.ann.send(Server.newcomers.update(id, late)) fails e
      and e.code == "changed_elsewhere"
  })
}
