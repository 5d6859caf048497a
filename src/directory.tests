import test_tabs { BrowserTab, css }
import server/scenarios { wait }
import ../share/details { Details }
import ./main { play }
import ./scenes { TestStudio, busy_studio, days_ago, open_studio, table_rows }

with scenarios

fn three_newcomers() -> TestStudio {
  studio = open_studio()
  zoe = Details { name: "Zoë Hart", phone: "(555) 010-2030", email: "zh@example.com" }
  _ = studio.enter_details(zoe, studio.flyer, 5, has_visited: true)
  studio.correct(studio.enter_joiner("Abe", studio.flyer, 9, 1), studio.radio, "Misheard")
  studio.set_aside(studio.enter("Max", studio.flyer, 1))
  studio
}

test "everyone is listed, with the latest first contact first" with test_tabs {
  play(() => {
    tab = three_newcomers().ann.open_tab("/")
    expect tab.texts(css("header nav a")) == ["Compare", "Calls", "Newcomers", "Add"]
    tab.click("Newcomers")
    expect not tab.is_visible("Download")
    expect table_rows(tab, 6) == [
      "Max |  | Flyer | Feb 28, 2027 | Set aside | 0",
      "Zoë Hart | (555) 010-2030 | Flyer | Feb 24, 2027 | Undecided | 1",
      "Abe |  | Radio Corrected | Feb 20, 2027 | Joined | 0",
    ]
  })
}

test "the list can be searched, filtered and sorted" with test_tabs {
  play(() => {
    studio = three_newcomers()
    tab = studio.ann.open_tab("/newcomers")
    cases: List<(Text, Text)> = [
      ("search=hart+zoe", "Zoë Hart"),
      ("search=555-0102", "Zoë Hart"),
      ("search=zh@", "Zoë Hart"),
      ("filter=source:{studio.radio}", "Abe"),
      ("filter=status:undecided", "Zoë Hart"),
      ("filter=status:set_aside", "Max"),
      ("sort=name", "Abe, Max, Zoë Hart"),
      ("sort=status", "Zoë Hart, Abe, Max"),
    ]
    for (query, names) in cases {
      tab.visit("/newcomers?{query}")
      expect table_rows(tab, 1).join(", ") == names
    }
  })
}

test "an email address is found by its own text, even with a mark that's an apostrophe in a name" {
  play(() => {
    studio = open_studio()
    details = Details { name: "Sean", email: "o`brien@example.com" }
    _ = studio.enter_details(details, studio.flyer, 0)
    expect studio.ann.send(Server.directory.page(Query { search: details.email })).total == 1
  })
}

test "the longest search and filter that someone could need are read to their ends" {
  play(() => {
    studio = open_studio()
    source_ids = List.filled_by(30, i => studio.add_source("Source {i}"))
    (name, email) = ("𠮷".repeat(80), "{"a".repeat(64)}@{"{"b".repeat(61)}.".repeat(3)}com")
    details = Details { name, phone: "5550102030", email }
    _ = studio.enter_details(details, source_ids[29], 0)

    statuses = "status:joined,status:declined,status:set_aside,status:undecided"
    filter = "{source_ids.map(id => "source:{id}").join(",")},{statuses}"
    for (phone, total) in [("5550102030", 1), ("5550102031", 0)] {
      query = Query { search: "{name} {email} {phone}", filter }
      expect studio.ann.send(Server.directory.page(query)).total == total
    }
  })
}

test "each search reads its first 1,000 bytes, and no more" {
  (spaces, found) = each((998, 3), (997, 0))
  play(() => {
    studio = open_studio()
    for name in ["Jo Park", "Jo Li", "Jo Parker"] { _ = studio.enter(name, studio.flyer, 3) }
    search = "jo{" ".repeat(spaces)}zed"
    expect studio.ann.send(Server.directory.page(Query { search })).total == found
    expect studio.ann.send(Server.directory.suggest(search)).people.size == found
    expect studio.owner.send(Server.directory.could_keep("", search)).size == found
  })
}

test "the pages of a long list have each person once" {
  play(() => {
    owner = busy_studio()
    var ids = List<Text>()
    for number in 1..=7 {
      ids += owner.send(Server.directory.page(Query { page: number })).rows.map(row => row.id)
    }

    expect ids.size == 162 and Set.of(ids).size == 162
  })
}

test "typing a newcomer's name shows who has been entered under it" with test_tabs {
  play(() => {
    tab = three_newcomers().ann.open_tab("/add")
    tab.type("Name", "zoe")
    wait(1s)
    expect tab.texts(css(".namesakes p")) == ["Zoë Hart Feb 24, 2027 · (555) 010-2030"]
    tab.type("Name", "zoe lee")
    wait(1s)
    expect tab.count(css(".namesakes")) == 0
  })
}

test "a suggestion is marked just if it's set aside" with test_tabs {
  play(() => {
    studio = open_studio()
    (kit, kitty) = (studio.enter("Kit", studio.flyer, 25), studio.enter("Kitty", studio.flyer, 26))
    studio.set_aside(kit, keep: kitty)
    tab = studio.ann.open_tab("/add")
    tab.type("Name", "Kit")
    wait(1s)
    expect tab.texts(css(".namesakes p")) == ["Kit Set aside Feb 4, 2027", "Kitty Feb 3, 2027"]
  })
}

fn suggested(tab: BrowserTab, typed: Str) -> List<Text> {
  tab.type("Name", typed)
  wait(1s)
  tab.texts(css(".namesakes p a"))
}

test "Add waits for three bytes of a name" with test_tabs {
  play(() => {
    studio = open_studio()
    for name in ["Al", "Bø"] { _ = studio.enter(name, studio.flyer, 3) }
    tab = studio.ann.open_tab("/add")
    expect suggested(tab, "Al") == [] and suggested(tab, "Bø") == ["Bø"]
  })
}

// All of these match "ann lee". Each has the age of their first contact.
const ann_lees: List<(Text, Int)> = [
  ("Ann Lee", 90),
  ("Hannah Lee", 40),
  ("Anna Fleet", 30),
  ("Leeanne Cole", 20),
  ("Kathleen Mann", 10),
]

test "Add suggests the very name first, and says if there are more than five" with test_tabs {
  play(() => {
    studio = open_studio()
    for (name, age) in ann_lees { _ = studio.enter(name, studio.flyer, age) }
    five: List<Text> = ["Ann Lee", "Kathleen Mann", "Leeanne Cole", "Anna Fleet", "Hannah Lee"]
    tab = studio.ann.open_tab("/add")
    expect suggested(tab, "ann lee") == five and not tab.has_text(css(".namesakes"), "more")

    _ = studio.enter("Joanne Leeson", studio.flyer, 50)
    _ = studio.enter("Mia", studio.flyer, 0)
    expect suggested(tab, "Ann Lee") == five
    tab.click("See 1 more on Newcomers")
    expect table_rows(tab, 1) == five[1..] + ["Joanne Leeson", "Ann Lee"]
  })
}

test "the link to more suggestions keeps a name's punctuation" with test_tabs {
  play(() => {
    studio = open_studio()
    name = "Jo & Al +1 #2 100%"
    for age in 0..7 { _ = studio.enter(name, studio.flyer, age) }
    _ = studio.enter("Jo", studio.flyer, 0)
    tab = studio.ann.open_tab("/add")
    expect suggested(tab, name).size == 5
    tab.click("See 2 more on Newcomers")
    expect tab.value(css("input[type=search]")) == name and table_rows(tab, 1).size == 7
  })
}

test "the matches for half a name don't stay while the whole name is looked up" with test_tabs {
  play(() => {
    studio = open_studio()
    for (name, age) in ann_lees + [("Joanne Leeson", 50)] {
      _ = studio.enter(name, studio.flyer, age)
    }

    tab = studio.ann.open_tab("/add")
    expect not suggested(tab, "Ann Le").has("Ann Lee")
    tab.set_network(:offline)
    tab.press_in("Name", "e")
    expect tab.value("Name") == "Ann Lee" and tab.count(css(".namesakes")) == 0
    tab.set_network(:ok)
    wait(10s)
    expect tab.texts(css(".namesakes p a")).first() == "Ann Lee"
  })
}

// ## Searching by phone

// Bea and Beatrice have one phone, and Cal's is a digit away from it.
const with_phones: List<Details> = [
  Details { name: "Bea", phone: "07700 900456" },
  Details { name: "Beatrice", phone: "+44 7700 900456" },
  Details { name: "Cal", phone: "07700 900457" },
  Details { name: "Dev" },
]

test "Newcomers finds a phone with or without its country code, and still filters" with test_tabs {
  play(() => {
    studio = open_studio()
    ids = with_phones.map(it => studio.enter_details(it, studio.flyer, 3))
    studio.record(ids[0], :joined, 0)
    tab = studio.ann.open_tab("/newcomers?sort=name")
    cases: List<(Text, Text)> = [
      ("+44 7700 900456", "Bea, Beatrice"),
      ("Beatrice 900456", "Beatrice"),
      ("07700 900456", "Bea, Beatrice"),
      ("Bea +44 7700 900456", "Beatrice"),
      ("07700/900456", "Bea, Beatrice"),
      ("900456", "Bea, Beatrice"),
    ]
    for (search, names) in cases {
      tab.type(css("input[type=search]"), search)
      wait(1s)
      expect table_rows(tab, 1).join(", ") == names
    }

    tab.visit("/newcomers?search=%2B44+7700+900456&filter=status:joined")
    expect table_rows(tab, 1) == ["Bea"]
  })
}

test "a phone that has letters is found by its digits, and not by its own text" with test_tabs {
  play(() => {
    studio = open_studio()
    _ = studio.enter("Gus", studio.flyer, 3, phone: "555-010-2030 x12")
    tab = studio.ann.open_tab("/newcomers")
    for search in ["555-010-2030", "555010203012", "Gus 2030", "555-010-2030 x12"] {
      tab.type(css("input[type=search]"), search)
      wait(1s)
      expect tab.is_visible("Gus") == (search != "555-010-2030 x12")
    }
  })
}

test "the entry to keep is offered for the duplicate's own phone" with test_tabs {
  cases: List<(Int, Text, Text)> = [
    (1, "+44 7700 900456", "Bea · "), (0, "07700 900456", "Beatrice · "),
  ]
  (duplicate, phone, kept) = cases[each(0..2)]
  play(() => {
    studio = open_studio()
    ids = with_phones.map(it => studio.enter_details(it, studio.flyer, 3))
    tab = studio.owner.open_tab("/newcomers/{ids[duplicate]}")
    tab.click("Set aside…")
    tab.type("Entry to keep (optional)", phone)
    wait(1s)
    expect tab.texts(css("[role=option]")) is [offered] and offered.starts_with(kept)
  })
}

table Prefix | typed: Str {
  bare       | ""
  trunk      | "0"
  plus       | "+33 "
  dialed     | "0033 (0)"
}

table Mark | typed: Str {
  nothing  | ""
  space    | " "
  no_break | "\u{a0}"
  dash     | "–"
  slash    | "/"
  comma    | ", "
  dot      | "·"
}

data Dialing { prefix: Prefix, mark: Mark }

fn Dialing.text(self, groups: Str) -> Text { @prefix.typed + groups.replace(" ", @mark.typed) }

// Two of the groups are the same, since a search drops a word that's repeated.
test "each search finds a phone that Add refuses as a duplicate's, however they're written" (
  saved: Dialing,
  typed: Dialing,
) {
  set_time_limit(5m)
  play(() => {
    studio = open_studio()
    ids = ["6 12 12 34 56", "6 12 12 34 57"].map(groups => {
      studio.enter("Bea", studio.flyer, 0, phone: saved.text(groups))
    })

    search = typed.text("6 12 12 34 56")
    expect studio.enter("Bea", studio.flyer, 0, phone: search) fails e
      and e.message.contains("already")
    expect studio.ann.send(Server.directory.page(Query { search })).rows.map(it => it.id)
      == ids[..1]
    expect studio.owner.send(Server.directory.could_keep("", search)).map(it => it.listed.id)
      == ids[..1]
    expect studio.ann.send(Server.directory.suggest(search)).people.map(it => it.id) == ids[..1]
  })
}
