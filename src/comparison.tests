import calls { Edit }
import test_tabs { css }
import server/scenarios { becomes_true, wait }
import ../share/periods
import ./account { signed_in }
import ./main { play }
import ./scenes { TestStudio, choose_dates, date, open_studio, table_rows }

with scenarios

// Of all the people they've brought, the old flyer has had 3 of 4 join, and the new radio advert
// only 2 of 4. At thirty days it's the other way round, with 1 of 4 against 1 of 2.
fn flyer_and_radio() -> TestStudio {
  studio = open_studio()
  _ = studio.enter_joiner("Al", studio.flyer, 200, 30)
  _ = studio.enter_joiner("Bea", studio.flyer, 100, 31)
  _ = studio.enter_joiner("Cal", studio.flyer, 80, 70)
  studio.record(studio.enter("Dee", studio.flyer, 60), :declined, 58)
  _ = studio.enter_joiner("Eve", studio.radio, 31, 3)
  _ = studio.enter("Fay", studio.radio, 30)
  _ = studio.enter_joiner("Gus", studio.radio, 29, 1)
  _ = studio.enter("Hal", studio.radio, 2)
  studio
}

test "a new source and an old one are compared at the same age" with test_tabs {
  play(() => {
    tab = flyer_and_radio().ann.open_tab("/")
    expect table_rows(tab, 6) == [
      "Radio Few people | 50% | 1 of 2 | 9–91% | 0 | 2",
      "Flyer Few people | 25% | 1 of 4 | 5–70% | 2 | 0",
    ]
    expect tab.texts(css(".stats dt + dd")) == ["33%", "2", "2"]
      and tab.is_visible("2 of 6 counted")
    expect tab.has_text(css("main > header"), "on or before Jan 30, 2027")
    expect tab.attribute(css("tr:first-child .fill"), "style") == "width: 50%;"
    expect tab.attribute(css("tr:first-child .range"), "style") == "left: 9%; width: 82%;"
  })
}

test "the example in README.md gives the figures that it shows" with test_tabs {
  // Where a day is none, the form's own is left, which is today.
  people: List<(Text, Text, Text?, Bool, Text?)> = [
    ("Ada", "Flyer", "2025-01-06", true, "2025-01-20"),
    ("Ben", "Flyer", "2025-01-06", true, "2025-03-03"),
    ("Cleo", "Flyer", "2025-02-03", false, none),
    ("Dev", "Radio", "2025-06-02", true, "2025-06-09"),
    ("Eli", "Radio", "2025-06-02", false, none),
    ("Fay", "Radio", none, true, none),
  ]

  play(() => {
    tab = signed_in("owner").open_tab("/")
    tab.click("Settings")
    for source in ["Flyer", "Radio"] {
      tab.type("New source", source)
      tab.click("Add source")
    }

    for (name, source, first_contact, has_joined, joined) in people {
      tab.click("Add")
      tab.type("Name", name)
      tab.click(source)
      if first_contact is some(day) { tab.type("First contact", day) }
      tab.click("Save newcomer")
      if not has_joined { continue }
      tab.click("Record join")
      if joined is some(day) { tab.type("On which day?", day) }
      tab.click("Save")
    }

    tab.click("Compare")
    expect tab.is_visible("Who joins within 30 days?")
    expect table_rows(tab, 6) == [
      "Radio Few people | 50% | 1 of 2 | 9–91% | 0 | 1",
      "Flyer Few people | 33% | 1 of 3 | 6–79% | 1 | 0",
    ]
  })
}

test "the chart draws the same people, day by day" with test_tabs {
  play(() => {
    // At four days, Gus and Eve have joined on days 1 and 3, out of the radio's three.
    tab = flyer_and_radio().ann.open_tab("/?span=4")
    expect tab.texts(css(".scale span")) == ["80%", "60%", "40%", "20%", "0%"]
    expect tab.attribute(css("polyline.series-1"), "points") == "0,80 1,47 2,47 3,13 4,13"
    expect tab.texts(css(".legend p")) == ["Radio 67%", "Flyer 0%"]
    tab.type("Day to read", "2")
    expect tab.texts(css(".legend p")) == ["Radio 33%", "Flyer 0%"]
  })
}

test "a source's page lists the people behind its fraction" with test_tabs {
  play(() => {
    studio = flyer_and_radio()
    studio.rename(studio.flyer, "Flyer", "Leaflet")
    tab = studio.ann.open_tab("/?span=65&period=half_year")
    tab.click(css("a", text: "Leaflet"))
    expect tab.has_text(css("main > header"), "It used to be called Flyer.")
    expect tab.has_text(css("main > header"), "1 of 2 joined in time, leaving out 1 too new")
    expect table_rows(tab, 5) == [
      "Dee | Dec 31, 2026 | 60 |  | Too new",
      "Cal | Dec 11, 2026 | 80 | 70 | Joined later",
      "Bea | Nov 21, 2026 | 100 | 31 | Joined in time",
    ]
  })
}

test "anyone can try another span, and the owner can keep it" with test_tabs {
  play(() => {
    studio = flyer_and_radio()
    desk = studio.ann.open_tab("/")
    desk.click("60 days")
    expect desk.texts(css(".stats dt + dd")) == ["50%", "1", "4"]
    expect table_rows(desk, 6) == [
      "Flyer Few people | 50% | 2 of 4 | 15–85% | 1 | 0",
      "Radio | Nobody to count yet | – | – | 0 | 4",
    ]
    expect desk.is_visible("The studio's span is 30 days.")
      and not desk.is_visible("Make it 60 days")
    desk.click("30 days")

    studio.owner.open_tab("/?span=14").click("Make it 14 days")
    expect becomes_true(5s, () => desk.is_visible("Who joins within 14 days?"))
    expect table_rows(desk, 3)
      == ["Radio Few people | 67% | 2 of 3", "Flyer Few people | 0% | 0 of 4"]
  })
}

test "a period leaves out earlier first contacts" with test_tabs {
  play(() => {
    studio = flyer_and_radio()
    _ = studio.enter("December 1", studio.flyer, 90)
    _ = studio.enter("November 30", studio.flyer, 91)
    tab = studio.ann.open_tab("/")
    tab.type("First contact", "The last 3 months")
    expect table_rows(tab, 3)
      == ["Radio Few people | 50% | 1 of 2", "Flyer Few people | 0% | 0 of 3"]
  })
}

// Of those from January 10 to January 19, Bea and Cal joined in time, and Dee didn't.
fn mid_january() -> TestStudio {
  studio = open_studio()
  _ = studio.enter_joiner("Al", studio.radio, 51, 1)
  _ = studio.enter_joiner("Bea", studio.radio, 50, 1)
  _ = studio.enter_joiner("Cal", studio.radio, 41, 20)
  _ = studio.enter("Dee", studio.radio, 45)
  _ = studio.enter("Eve", studio.radio, 40)
  _ = studio.enter("Fay", studio.radio, 0)
  studio
}

test "a period between two dates includes both, and survives a reload, a span and a click"
    with test_tabs {
  play(() => {
    tab = mid_january().ann.open_tab("/")
    choose_dates(tab, "2027-01-10", "2027-01-19")
    expect table_rows(tab, 3)[0] == "Radio Few people | 67% | 2 of 3"
    tab.reload()
    expect table_rows(tab, 3)[0] == "Radio Few people | 67% | 2 of 3"
    expect (tab.value("From"), tab.value("To")) == ("2027-01-10", "2027-01-19")
    expect tab.texts(css(".legend p")) == ["Radio 67%"]
    tab.click("14 days")
    expect table_rows(tab, 3)[0] == "Radio Few people | 33% | 1 of 3"
    tab.click(css("a", text: "Radio"))
    tab.reload()
    expect table_rows(tab, 1) == ["Cal", "Dee", "Bea"]
    expect tab.has_text(css("main > header"), "1 of 3 joined in time")
    expect tab.has_text(css("main > header"), "are from Jan 10, 2027 to Jan 19, 2027.")
    tab.back()
    expect table_rows(tab, 3)[0] == "Radio Few people | 33% | 1 of 3"
    tab.type("First contact", "Any time")
    expect table_rows(tab, 3)[0] == "Radio Few people | 40% | 2 of 5" and not tab.is_visible("From")
  })
}

test "chosen dates start as last month, and may be one day or end in the future" with test_tabs {
  play(() => {
    tab = mid_january().ann.open_tab("/")
    tab.type("First contact", "Between two dates")
    expect (tab.value("From"), tab.value("To")) == ("2027-02-01", "2027-02-28")
    choose_dates(tab, "2027-01-10", "2027-01-10")
    expect tab.is_visible("1 of 1 counted")
    choose_dates(tab, "2000-01-01", "9999-12-31")
    expect tab.texts(css(".stats dt + dd")) == ["60%", "0", "1"]
    tab.click("Compare")
    tab.reload()
    expect tab.value("First contact") == "all_time" and not tab.is_visible("From")
  })
}

test "dates that are backward or before 2000 are refused, with the reason" with test_tabs {
  (first, last, reason) = each(
    (date(1, 19), date(1, 10), "A period can't end before it starts."),
    (date(12, 31, 1999), date(1, 10), "A period can't start before 2000. Check the year."),
  )
  play(() => {
    studio = mid_january()
    tab = studio.ann.open_tab("/?period=2027-01-10_to_2027-01-19")
    choose_dates(tab, "{first}", "{last}")
    expect tab.is_visible(reason) and tab.is_visible("2 of 3 counted")
    choose_dates(tab, "2027-01-10", "2027-01-19")
    expect not tab.is_visible(reason)
    for path in ["/", "/sources/{studio.radio}"] {
      tab.visit("{path}?period={first}_to_{last}")
      expect tab.is_visible(reason)
    }
  })
}

test "a period reads back from its address" (period: Period) {
  expect Period.read("{period}") == period
}

test "a source with only earlier people isn't said to have had nobody" with test_tabs {
  play(() => {
    studio = open_studio()
    _ = studio.enter("Al", studio.flyer, 200)
    tab = studio.ann.open_tab("/?period=quarter")
    tab.click(css("a", text: "Flyer"))
    expect tab.has_text(css("main"), "Nobody came from this source in that time.")
  })
}

test "however a list is narrowed, it doesn't say that there's nobody yet" with test_tabs {
  play(() => {
    studio = open_studio()
    _ = studio.enter("Al", studio.flyer, 400)
    var addresses = (periods.presets + [Period.between(date(1, 1), date(1, 31))]).map(
      period => "/sources/{studio.flyer}?period={period}"
    )
    for query in ["search=zed", "filter=status:joined", "filter=source:{studio.radio}", "page=9"] {
      addresses.push("/newcomers?{query}")
    }

    tab = studio.ann.open_tab("/sources/{studio.radio}")
    expect tab.has_text(css("main"), "Nobody has come from this source yet.")
    for address in addresses {
      tab.visit(address)
      expect not tab.has_text(css("main"), " yet.")
    }
  })
}

test "someone is counted once they've come of age, with nothing more entered" {
  play(() => {
    studio = flyer_and_radio()
    wait(24h)
    radio = copy studio.ann.send(Server.comparison.of_sources(none, :all_time)).sources[0]
    expect radio.tally == Tally { joined: 2, counted: 3, joined_late: 0, too_new: 1 }
  })
}

test "a correction moves a person, setting aside drops one, and retiring drops nobody"
    with test_tabs {
  play(() => {
    studio = flyer_and_radio()
    studio.correct(studio.enter_joiner("Ida", studio.flyer, 40, 5), studio.radio, "Misheard")
    studio.set_aside(studio.enter("Al", studio.radio, 50))
    studio.retire(studio.flyer)
    tab = studio.ann.open_tab("/")
    expect table_rows(tab, 3)
      == ["Radio Few people | 67% | 2 of 3", "Flyer Retired Few people | 25% | 1 of 4"]
    expect tab.is_visible("The source was corrected for 1 person.")
  })
}

test "a source is only called ahead when chance doesn't explain it" with test_tabs {
  play(() => {
    studio = open_studio()
    _ = studio.enter_joiner("Lucky", studio.flyer, 40, 1)
    expect studio.ann.open_tab("/").has_text(css(".verdict"), "too early to rank")
    for (name, joins) in [("Search", 1), ("Friends", 9), ("Posters", 6)] {
      source_id = studio.add_source(name)
      for i in 0..10 {
        _ = studio.enter_joiner("Someone", source_id, 40, if i < joins { 5 } else { 35 })
      }
    }

    tab = studio.ann.open_tab("/")
    expect table_rows(tab, 1) == ["Friends", "Posters", "Search", "Flyer Few people", "Radio"]
    expect tab.texts(css(".verdict")) == [
      "“Friends” is clearly ahead of “Search”. It's too close to call between “Friends” and “Posters”.",
    ]
  })
}

test "ranges that only touch are too close to call, and nine people are too few" with test_tabs {
  play(() => {
    studio = open_studio()
    for (name, joins, people) in [("Search", 5, 11), ("Posters", 9, 9), ("Friends", 10, 10)] {
      source_id = studio.add_source(name)
      for i in 0..people {
        _ = studio.enter_joiner("Someone", source_id, 40, if i < joins { 5 } else { 35 })
      }
    }

    tab = studio.ann.open_tab("/")
    expect table_rows(tab, 4)[..3] == [
      "Friends | 100% | 10 of 10 | 72–100%",
      "Search | 45% | 5 of 11 | 21–72%",
      "Posters Few people | 100% | 9 of 9 | 70–100%",
    ]
    expect tab.texts(css(".verdict")) == ["It's too close to call between “Friends” and “Search”."]
  })
}

test "two sources aren't called close just because both are close to the best" with test_tabs {
  play(() => {
    studio = open_studio()
    for (name, joins, people) in [("Fair", 9, 10), ("Friends", 26, 30), ("Search", 13, 30)] {
      source_id = studio.add_source(name)
      for i in 0..people {
        _ = studio.enter_joiner("Someone", source_id, 40, if i < joins { 5 } else { 35 })
      }
    }

    tab = studio.ann.open_tab("/")
    expect table_rows(tab, 4)[..3] == [
      "Fair | 90% | 9 of 10 | 60–98%",
      "Friends | 87% | 26 of 30 | 70–95%",
      "Search | 43% | 13 of 30 | 27–61%",
    ]
    expect tab.texts(css(".verdict")) == ["“Fair” isn't clearly ahead of “Friends” or “Search”."]
  })
}

test "a new studio's owner is shown where to begin" with test_tabs {
  play(() => {
    tab = signed_in("owner").open_tab("/")
    tab.click("List your sources")
    tab.click("Add Google")
    tab.click("Compare")
    expect tab.texts(css(".stats dt + dd")) == ["–", "0", "0"]
  })
}
