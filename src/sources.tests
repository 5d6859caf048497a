import test_tabs { css }
import server/scenarios
import ./account { joined, signed_in }
import ./main { play }
import ./scenes { open_studio }

with scenarios

test "the owner adds, renames, retires and restores sources" with test_tabs {
  play(() => {
    tab = signed_in("owner").open_tab("/settings")
    tab.click("Add Instagram")
    tab.type("New source", " Flyer ")
    tab.click("Add source")
    expect tab.texts(css(".sources .name")) == ["Flyer", "Instagram"]
    expect not tab.is_visible("Add Instagram")

    tab.click("Rename Flyer")
    tab.type("New name", "Door flyer")
    tab.click("Save name")
    expect tab.is_visible("Formerly Flyer")

    tab.click("Retire Door flyer")
    expect tab.texts(css(".sources .name")) == ["Instagram", "Door flyer"]
    expect tab.is_visible("Retired")
    tab.click("Restore Door flyer")
    expect not tab.is_visible("Retired")
  })
}

test "two sources can't share a name, however it's typed" {
  (saved, typed) = each(
    ("Café poster", " CAFÉ poster"),
    ("Café poster", "café poster"),
    ("Didn't say", "Didn't  say"),
    ("Didn't say", "Didn’t say"),
    ("Friend's post", "Friend´s post"),
  )
  play(() => {
    studio = open_studio()
    _ = studio.add_source(saved)
    refusal = "There's already a source called {saved}."
    expect studio.add_source(typed) fails e and e.message == refusal
    expect studio.rename(studio.flyer, "Flyer", typed) fails e and e.message == refusal

    // A source doesn't clash with itself.
    expect studio.owner.send(Server.sources.rename(studio.flyer, Edit.of("Flyer", "FLYER")))
      == "FLYER"
  })
}

test "the front desk can't change the list" {
  play(() => {
    (ann, flyer) = (joined("ann"), signed_in("owner").send(Server.sources.add("Flyer")))
    refusal = "Only the owner can change the list of sources."
    expect ann.send(Server.sources.add("Radio")) fails e and e.message == refusal
    expect ann.send(Server.sources.rename(flyer, Edit.of("Flyer", "Radio"))) fails e
      and e.message == refusal
    expect ann.send(Server.sources.set_retired(flyer, true)) fails e and e.message == refusal
  })
}

test "a source lists each name that it has had, even after it's named back and retired" {
  play(() => {
    owner = signed_in("owner")
    id = owner.send(Server.sources.add("Flyer"))
    for (was, name) in [("Flyer", "Leaflet"), ("Leaflet", " Leaflet "), ("Leaflet", "Flyer")] {
      _ = owner.send(Server.sources.rename(id, Edit.of(was, name)))
    }

    owner.send(Server.sources.set_retired(id, true))
    expect joined("ann").send(Server.sources.list())[0].former_names == ["Flyer", "Leaflet"]
  })
}
