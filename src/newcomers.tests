import tasks
import test_tabs { css }
import server/scenarios { anonymous, kill, start, wait }
import ./call_list
import ./corrections
import ./main { play }
import ./profile
import ./scenes { days_ago, open_studio }

with scenarios

const mia = Details { name: "Mia Park", phone: "555 010 2030", email: "mia@example.com" }

test "the front desk enters a newcomer, and mends their details" with test_tabs {
  play(() => {
    tab = open_studio().ann.open_tab("/add")
    expect tab.value("First contact") == "2027-03-01"
    tab.type("Name", " Mia Prak ")
    tab.type("Phone", "555")
    tab.click("Radio")
    tab.click("Save newcomer")
    expect tab.is_visible("Enter a phone number, or leave this blank.")
    tab.type("Phone", "555 010 2030")
    tab.click("Save newcomer")
    expect tab.is_visible("Radio · first contact Mar 1, 2027")
    expect tab.attribute("555 010 2030", "href") == "tel:5550102030"

    tab.click("Edit details")
    tab.type("Name", "Mia Park")
    tab.type("Email", "mia@example.com")
    tab.click("Save")
    expect tab.texts(css("h1")) == ["Mia Park"] and tab.is_visible("mia@example.com")
    expect tab.texts(css(".history p")) == [
      "Changed the contact details",
      "Changed the name from Mia Prak to Mia Park",
      "Entered, with the source Radio",
    ]
  })
}

test "a source that's retired isn't offered, and is refused from an old screen" with test_tabs {
  play(() => {
    studio = open_studio()
    studio.retire(studio.flyer)
    expect studio.ann.open_tab("/add").texts(css(".choices label")) == ["Radio"]
    expect studio.enter("Mia", studio.flyer, 0) fails e
      and e.message == "Flyer has been retired. Choose another source."
    expect studio.enter("Mia", "made-up", 0) fails e and e.message == "There's no such source."
  })
}

test "a first contact can't be tomorrow, or in a mistyped year" {
  play(() => {
    studio = open_studio()
    expect studio.enter("Mia", studio.flyer, -1) fails e
      and e.message == "That day hasn't come yet."
    expect studio.enter("Mia", studio.flyer, 730_000) fails e
      and e.message.contains("Check the year")
  })
}

test "a newcomer is entered once, even if the call is sent again after a restart" {
  play(() => {
    studio = open_studio()
    same_call = studio.ann.with_header("idempotency-key", "k1")
    entering = Server.newcomers.add(mia, studio.flyer, days_ago(0), false)
    id = same_call.send(entering)
    kill()
    start([])
    expect same_call.send(entering) == id
    expect studio.profile(id).details == mia
    expect anonymous().send(Server.profile.of(id)) fails e and e.kind is :signed_out
  })
}

test "an edit from a screen that's out of date doesn't undo a colleague's" {
  play(() => {
    studio = open_studio()
    id = studio.enter_details(mia, studio.flyer, 0)
    _ = studio.owner.send(Server.newcomers.update(id, Edit.of(mia, Details {
      ..mia,
      wants_no_calls: true,
    })))

    expect studio.edit_details(id, mia, Details { ..mia, note: "Likes yoga" }) fails e
      and e.code == "changed_elsewhere"
  })
}

test "each dialog on a newcomer's page opens in the middle of the window" with test_tabs {
  set_time_limit(2m)
  test_tabs.browser_only()
  play(() => {
    studio = open_studio()
    tab = studio.owner.open_tab("/newcomers/{studio.enter("Mia", studio.flyer, 3)}")
    tab.resize(1280, 800)
    for button in ["Log call", "Set aside…", "Edit details", "Correct source"] {
      tab.click(button)
      box = tab.bounding_box(css("dialog[open]"))
      expect (box.x + box.width / 2.0 - 640.0).abs() < 10.0
      tab.click("Cancel")
    }
  })
}

// ## Asking not to be called

const no_calls_box = "They've asked not to be called"

const wrong_entry = "This entry is set aside. Record the request not to be called on the entry "
  + "that's in use, or have an owner bring this one back."

test "a request for no calls is refused on a duplicate, and works on the kept entry"
    with test_tabs {
  play(() => {
    studio = open_studio()
    (kit, katherine) =
      (studio.enter("Kit", studio.flyer, 25), studio.enter("Katherine", studio.flyer, 26))
    studio.set_aside(kit, keep: katherine)
    saved = studio.profile(kit)

    tab = studio.ann.open_tab("/newcomers/{kit}")
    tab.click("Edit details")
    tab.click(no_calls_box)
    tab.type("Phone", "07700 900111")
    tab.click("Save")
    expect tab.is_visible(wrong_entry)
    ticking = Edit.of(saved.details, Details { ..saved.details, wants_no_calls: true })
    expect studio.owner.send(Server.newcomers.update(kit, ticking)) fails e
      and e.message == wrong_entry
    expect studio.profile(kit) == saved

    tab.click(no_calls_box)
    tab.click("Save")
    expect studio.profile(kit).details == Details { name: "Kit", phone: "07700 900111" }

    expect studio.ann.send(Server.call_list.current()).to_call.map(it => it.id) == [katherine]
    tab.visit("/newcomers/{katherine}")
    tab.click("Edit details")
    tab.click(no_calls_box)
    tab.click("Save")
    expect studio.ann.send(Server.call_list.current()).to_call.is_empty()
  })
}

test "an entry that's set aside can keep its request for no calls or lose it, but not regain it" {
  play(() => {
    studio = open_studio()
    entered = Details { name: "Max", wants_no_calls: true }
    id = studio.enter_details(entered, studio.flyer, 3)
    studio.set_aside(id)

    noted = Details { ..entered, note: "Likes yoga" }
    cleared = Details { ..noted, wants_no_calls: false }
    expect studio.edit_details(id, entered, noted) == noted
    expect studio.edit_details(id, noted, cleared) == cleared

    expect studio.edit_details(id, cleared, noted) fails e and e.message == wrong_entry
    studio.bring_back(id)
    expect studio.edit_details(id, cleared, noted) == noted
  })
}

test "a request for no calls that races with setting aside is carried over, or else refused" {
  play(() => {
    studio = open_studio()
    (kit, katherine) =
      (studio.enter("Kit", studio.flyer, 25), studio.enter("Katherine", studio.flyer, 26))
    ticking = Edit.of(Details { name: "Kit" }, Details { name: "Kit", wants_no_calls: true })
    desk_turn = each(0, 1)
    replies = tasks.map_index(2, i => if i == desk_turn {
      studio.ann.post_call(Server.newcomers.update(kit, ticking))
    } else {
      studio.owner.post_call(Server.corrections.set_aside(kit, "Entered twice", katherine))
    })

    is_taken = studio.profile(katherine).details.wants_no_calls
    expect is_taken == (replies[desk_turn].status() == 200)
    expect is_taken or replies[desk_turn].contains(wrong_entry)
  })
}
