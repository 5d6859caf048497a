import test_tabs { BrowserTab, css }
import server/scenarios { wait }
import ../share/details { Details }
import ./call_list
import ./carry_over { to_call }
import ./directory
import ./main { play }
import ./scenes { TestStudio, open_studio }

with scenarios

const kept_field = "Entry to keep (optional)"

fn search_in_dialog(studio: TestStudio, id: Str, search: Str) -> BrowserTab {
  tab = studio.owner.open_tab("/newcomers/{id}")
  tab.click("Set aside…")
  tab.type("Why?", "Entered twice")
  tab.type(kept_field, search)
  wait(1s)
  tab
}

test "the owner finds the entry to keep, and can tell namesakes apart" with test_tabs {
  play(() => {
    studio = open_studio()
    _ = studio.enter_joiner("Katherine Lund", studio.flyer, 90, 3)
    details = Details { name: "Katherine Lund", phone: "555 010 2030", email: "kl@example.com" }
    _ = studio.enter_details(details, studio.radio, 25, has_visited: true)
    _ = studio.enter("Mia", studio.flyer, 3)
    studio.set_aside(studio.enter("Kay Lund", studio.flyer, 3))

    kate = studio.enter("Kate Lund", studio.flyer, 25, wants_no_calls: true)
    tab = search_in_dialog(studio, kate, "lund")
    expect tab.texts(css("[role=option]")) == [
      "Katherine Lund · Flyer · first contact Dec 1, 2026 · 0 visits · Joined",
      "Katherine Lund · 555 010 2030 · kl@example.com · Radio · first contact Feb 4, 2027 · 1 visit · Undecided",
    ]
    tab.click(css("[role=option]:last-child"))
    wait(1s)
    tab.click("Set aside")
    expect tab.is_visible("Marked this entry as a duplicate of Katherine Lund")
    expect to_call(studio) == []
  })
}

test "of two entries that are alike in every way, the one that's picked is kept" with test_tabs {
  picked = each(0..2)
  play(() => {
    studio = open_studio()
    ids = List.filled_by(2, _ => studio.enter("Jo Li", studio.flyer, 25))
    duplicate = studio.enter("Jo Li", studio.flyer, 25, wants_no_calls: true)
    tab = search_in_dialog(studio, duplicate, "jo")
    tab.click(css("[role=option]:nth-child({picked + 1})"))
    wait(1s)
    tab.click("Set aside")
    expect studio.ann.send(Server.call_list.current()).to_call.map(it => it.id) == [ids[1 - picked]]
  })
}

test "the dialog says why it's refused, and a name that wasn't picked isn't ignored"
    with test_tabs {
  play(() => {
    studio = open_studio()
    sam = studio.enter("Sam Oh", studio.radio, 20)
    tab = search_in_dialog(studio, studio.enter_joiner("Samuel Oh", studio.flyer, 38, 13), "Sam Oh")
    tab.press_in("Why?", "enter")
    expect tab.is_visible("Choose one of the options.")

    tab.type(kept_field, "sam")
    wait(1s)
    tab.click(css("[role=option]"))
    tab.click("Set aside")
    expect tab.has_text(css("dialog"), "joined on Feb 4, 2027. That's before their first contact")

    tab.type(kept_field, "")
    tab.press_in("Why?", "enter")
    expect tab.is_visible("Bring back") and studio.profile(sam).history.size == 1
  })
}

test "the owner is stopped if the entry that they picked has since been set aside" with test_tabs {
  play(() => {
    studio = open_studio()
    sam = studio.enter("Sam Oh", studio.radio, 20)
    samuel = studio.enter("Samuel Oh", studio.flyer, 38, wants_no_calls: true)
    tab = search_in_dialog(studio, samuel, "sam")
    tab.click(css("[role=option]"))
    studio.set_aside(sam)
    wait(5s)
    tab.click("Set aside")
    expect tab.is_visible("Sam Oh has been set aside. Choose another entry to keep.")
    expect not studio.profile(samuel).is_set_aside
  })
}

test "a short name is found, however many longer ones have it in them" {
  play(() => {
    studio = open_studio()
    ids = List.filled_by(102, _ => studio.enter("Sally", studio.flyer, 3))
    al = studio.enter("Al", studio.flyer, 3)
    expect studio.owner.send(Server.directory.could_keep(ids[0], "al"))[0].listed.id == al
  })
}
