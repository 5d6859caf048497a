import calls { Edit }
import tasks
import test_tabs { css }
import extra/data_table { Query }
import server/saved_state
import server/scenarios
import ../share/details { Details }
import ./account { joined }
import ./comparison
import ./corrections
import ./directory
import ./lead { Lead, Timeline }
import ./main { play }
import ./newcomers
import ./scenes { TestStudio, date, days_ago, open_studio }
import ./source { Source }
import ./sources

with scenarios

const jo = Details { name: "Jo Li", phone: "5551234567", email: "jo@example.com" }
const refusal = "Jo Li has already been entered, with the same phone or email."

// ## Entering

test "nobody is entered twice, but namesakes and families are welcome" {
  play(() => {
    studio = open_studio()
    _ = studio.enter_details(jo, studio.flyer, 3)
    cases = [
      (Details { name: "jo li", phone: "(555) 123-4567" }, true),
      (Details { name: "Jo Li", email: "JO@example.com" }, true),
      (Details { name: "Jo Li", phone: "555 010 9999" }, false),
      (Details { ..jo, name: "Jun Li" }, false),
    ]
    for (details, is_refused) in cases {
      expect (studio.enter_details(details, studio.radio, 0) fails _) == is_refused
    }
  })
}

test "someone whose entry was set aside can be entered afresh" {
  play(() => {
    studio = open_studio()
    id = studio.enter_details(jo, studio.flyer, 0)
    studio.set_aside(id)
    expect studio.enter_details(jo, studio.flyer, 0) != id
  })
}

test "of three people who enter the same newcomer at once, one succeeds" {
  play(() => {
    studio = open_studio()
    desks = [copy studio.ann, copy studio.owner, joined("bo")]
    entering = Server.newcomers.add(jo, studio.flyer, days_ago(0), false)
    replies = tasks.map_index(desks.size, i => desks[i].post_call(entering))
    expect replies.count(reply => reply.status() == 200) == 1
  })
}

// ## Editing and bringing back

test "a namesake can't be given the first entry's phone" with test_tabs {
  play(() => {
    studio = open_studio()
    _ = studio.enter_details(jo, studio.flyer, 3)
    id = studio.enter("Jo Li", studio.radio, 0)
    tab = studio.ann.open_tab("/newcomers/{id}")
    tab.click("Edit details")
    tab.type("Phone", "5551234567")
    tab.click("Save")
    expect tab.is_visible(refusal)

    saved = studio.profile(id)
    expect saved.details.phone == "" and saved.history.size == 1
  })
}

test "an edit is refused just if it would make a duplicate" {
  cases = [
    (Details { name: "Jo Li" }, Details { name: "Jo Li", email: " JO@example.com" }, true),
    (Details { ..jo, name: "Jo Lee" }, Details { ..jo, name: "JO LI " }, true),
    (Details { name: "Jo Li" }, Details { name: "Jo Li", phone: "5557654321" }, false),
    (Details { name: "Al Li" }, Details { ..jo, name: "Al Li" }, false),
  ]

  play(() => {
    studio = open_studio()
    first = studio.enter_details(jo, studio.flyer, 3)
    for (entered, edited, is_refused) in cases {
      id = studio.enter_details(entered, studio.radio, 3)
      if is_refused {
        expect studio.edit_details(id, entered, edited) fails e and e.message == refusal
      } else {
        expect studio.edit_details(id, entered, edited) == edited
      }
    }

    // Nobody is a duplicate of themselves.
    noted = Details { ..jo, note: "Likes yoga" }
    expect studio.edit_details(first, jo, noted) == noted
  })
}

test "an entry can't be brought back while the same person has another" with test_tabs {
  play(() => {
    studio = open_studio()
    first = studio.enter_details(jo, studio.flyer, 3)
    studio.set_aside(first)
    second = studio.enter_details(jo, studio.radio, 3)
    tab = studio.owner.open_tab("/newcomers/{first}")
    tab.click("Bring back")
    expect tab.has_text(css("body"), refusal)
    expect studio.profile(first).is_set_aside

    studio.set_aside(second)
    tab.click("Bring back")
    expect not studio.profile(first).is_set_aside
  })
}

test "an entry that's set aside can be given anyone's details, but then stays aside" {
  play(() => {
    studio = open_studio()
    (_, id) = (studio.enter_details(jo, studio.flyer, 3), studio.enter("Jo", studio.radio, 0))
    studio.set_aside(id)
    expect studio.edit_details(id, Details { name: "Jo" }, jo) == jo
    expect studio.bring_back(id) fails e and e.message == refusal
  })
}

test "if someone is entered, edited in and brought back all at once, one of those succeeds" {
  play(() => {
    studio = open_studio()
    (bo, aside) = (joined("bo"), studio.enter_details(jo, studio.flyer, 3))
    studio.set_aside(aside)
    namesake = studio.enter("Jo Li", studio.radio, 0)
    first = each(0..3)
    replies = tasks.map_index(3, i => match (first + i) % 3 {
      0 => studio.ann.post_call(Server.newcomers.add(jo, studio.radio, days_ago(0), false))
      1 => bo.post_call(Server.newcomers.update(namesake, Edit.of(Details { name: "Jo Li" }, jo)))
      else => studio.owner.post_call(Server.corrections.bring_back(aside))
    })

    expect replies.count(reply => reply.status() == 200) == 1
    expect replies.count(reply => reply.contains(refusal)) == 2
  })
}

// ## Who counts as the same person

// A no-break space is blank, though `trim` leaves it.
test "a blank phone or email doesn't make namesakes the same person" {
  play(() => {
    studio = open_studio()
    _ = studio.enter("Jo Li", studio.flyer, 0)
    pasted = Details { name: "Jo Li", phone: "\u{a0}", email: "\u{a0}" }
    expect studio.enter_details(pasted, studio.radio, 3)
      != studio.enter_details(pasted, studio.radio, 3)
  })
}

test "a country code doesn't make someone a new person" {
  play(() => {
    studio = open_studio()
    (bare, abroad) =
      (Details { name: "Jo Li" }, Details { name: "Jo Li", phone: "+1 555 010 2030" })
    aside = studio.enter_details(abroad, studio.radio, 3)
    studio.set_aside(aside)
    _ = studio.enter_details(Details { ..bare, phone: "555 010 2030" }, studio.flyer, 3)

    namesake = studio.enter_details(bare, studio.radio, 3)
    expect studio.enter_details(abroad, studio.radio, 3) fails e and e.message == refusal
    expect studio.edit_details(namesake, bare, abroad) fails e and e.message == refusal
    expect studio.bring_back(aside) fails e and e.message == refusal
    _ = studio.enter_details(Details { ..bare, phone: "010 2030" }, studio.radio, 3)
    _ = studio.enter_details(Details { ..abroad, name: "Max Li" }, studio.radio, 3)

    _ = studio.enter("Zoë Hart", studio.flyer, 3, phone: "07700 900123")
    expect studio.enter("Zoë Hart", studio.radio, 3, phone: "+44 7700 900123") fails e
      and e.message.starts_with("Zoë Hart has already been entered")
  })
}

test "spacing, punctuation or a Turkish capital doesn't make a new person, but an accent does" {
  people: List<(Text, List<Text>)> = [
    ("Jo O'Hara", ["Jo  O'Hara", "Jo O’Hara"]),
    ("Sean O'Brien", ["Sean O´Brien", "Sean O`Brien", "Sean O′Brien"]),
    ("Anne-Marie", ["Anne–Marie", "Anne—Marie"]),
    ("Işık Yılmaz", ["IŞIK YILMAZ"]),
    ("İpek Çelik", ["İPEK ÇELİK", "ipek çelik", "i\u{307}pek çelik"]),
    ("Zoë", []),
    ("Zoe", []),
  ]

  play(() => {
    studio = open_studio()
    for (saved, repeats) in people {
      _ = studio.enter(saved, studio.flyer, 50, phone: "07700 900111")
      for name in repeats {
        expect studio.enter(name, studio.flyer, 50, phone: "07700 900111") fails e
          and e.message.starts_with("{saved} has already been entered")
      }
    }

    rows = studio.ann.send(Server.comparison.of_sources(none, :all_time)).sources
    expect rows.filter(row => row.id == studio.flyer).map(row => row.tally.counted) == [7]
  })
}

// ## What an earlier release let in

// No route can save these, so this test calls the exports on a State of its own.
fn saved_by_an_earlier_release() -> State {
  var db = State {}
  for id, mark in ["'", "´"] {
    db.sources.insert("{id}", Source { name: "Friend{mark}s post" })
    dates = Timeline { first_contact: date(1, 10) }
    db.leads.insert("{id}", Lead { entered_source_id: "0", dates })
    db.contacts.insert("{id}", access.for_the_team(Contact {
      name: "Sean O{mark}Brien",
      phone: "07700 900111",
      email: "",
      note: "",
      wants_no_calls: false,
    }))
  }

  db
}

test "two who were saved under what's now one name are both counted, found and edited" {
  (ann, now) = (backend.fake_user("ann"), date(3, 1).start_of_day())
  var db = saved_by_an_earlier_release(), tx = saved_state.fake_tx("ann", now)
  expect sources.list(ann, db).size == 2
  expect comparison.of_sources(ann, db, now, none, :all_time).sources.map(it => it.tally.counted)
    == [2, 0]
  expect directory.page(ann, db, Query { search: "o'brien" }).total == 2

  for id in ["0", "1"] {
    saved = newcomers.details_of(access.contact(db, ann, id))
    noted = Details { ..saved, note: "Likes yoga" }
    expect newcomers.update(ann, edit db, edit tx, id, Edit.of(saved, noted)) == noted
  }

  saved_state.run_rules(saved_by_an_earlier_release(), db, edit tx)
  expect tx.broken_rule is none

  // A test can't make up an owner, so this asks just what bringing the second back would.
  _ = db.leads.update("1", it => { it.is_set_aside = true })
  expect refuse_new(db, ann, "1", access.contact(db, ann, "1")) fails e
    and e.message.starts_with("Sean O'Brien has already been entered")
}
