import test_tabs { css }
import server/scenarios { wait }
import ../share/details { Details }
import ./directory
import ./main { play }
import ./scenes { open_studio, table_rows }

with scenarios

test "an email address is found by its own text, even with a mark that's an apostrophe in a name" {
  play(() => {
    studio = open_studio()
    details = Details { name: "Sean", email: "o`brien@example.com" }
    _ = studio.enter_details(details, studio.flyer, 0)
    expect studio.ann.send(Server.directory.page(Query { search: details.email })).total == 1
  })
}

test "each search reads its first 1,000 bytes, and no more" {
  (spaces, found) = each((998, 3), (997, 0))
  play(() => {
    studio = open_studio()
    for name in ["Jo Park", "Jo Li", "Jo Parker"] { _ = studio.enter(name, studio.flyer, 3) }
    search = "jo{" ".repeat(spaces)}zed"
    expect studio.ann.send(Server.directory.page(Query { search })).total == found
    expect studio.ann.send(Server.directory.suggest(search)).people.size == found
    expect studio.owner.send(Server.directory.could_keep("", search)).size == found
  })
}

// ## Searching by phone

// Bea and Beatrice have one phone, and Cal's is a digit away from it.
const with_phones: List<Details> = [
  Details { name: "Bea", phone: "07700 900456" },
  Details { name: "Beatrice", phone: "+44 7700 900456" },
  Details { name: "Cal", phone: "07700 900457" },
  Details { name: "Dev" },
]

test "Newcomers finds a phone with or without its country code, and still filters" with test_tabs {
  play(() => {
    studio = open_studio()
    ids = with_phones.map(it => studio.enter_details(it, studio.flyer, 3))
    studio.record(ids[0], :joined, 0)
    tab = studio.ann.open_tab("/newcomers?sort=name")
    cases: List<(Text, Text)> = [
      ("+44 7700 900456", "Bea, Beatrice"),
      ("Beatrice 900456", "Beatrice"),
      ("07700 900456", "Bea, Beatrice"),
      ("Bea +44 7700 900456", "Beatrice"),
      ("07700/900456", "Bea, Beatrice"),
      ("900456", "Bea, Beatrice"),
    ]
    for (search, names) in cases {
      tab.type(css("input[type=search]"), search)
      wait(1s)
      expect table_rows(tab, 1).join(", ") == names
    }

    tab.visit("/newcomers?search=%2B44+7700+900456&filter=status:joined")
    expect table_rows(tab, 1) == ["Bea"]
  })
}

test "a phone that has letters is found by its digits, and not by its own text" with test_tabs {
  play(() => {
    studio = open_studio()
    _ = studio.enter("Gus", studio.flyer, 3, phone: "555-010-2030 x12")
    tab = studio.ann.open_tab("/newcomers")
    for search in ["555-010-2030", "555010203012", "Gus 2030", "555-010-2030 x12"] {
      tab.type(css("input[type=search]"), search)
      wait(1s)
      expect tab.is_visible("Gus") == (search != "555-010-2030 x12")
    }
  })
}

test "the entry to keep is offered for the duplicate's own phone" with test_tabs {
  cases: List<(Int, Text, Text)> = [
    (1, "+44 7700 900456", "Bea · "), (0, "07700 900456", "Beatrice · "),
  ]
  (duplicate, phone, kept) = cases[each(0..2)]
  play(() => {
    studio = open_studio()
    ids = with_phones.map(it => studio.enter_details(it, studio.flyer, 3))
    tab = studio.owner.open_tab("/newcomers/{ids[duplicate]}")
    tab.click("Set aside…")
    tab.type("Entry to keep (optional)", phone)
    wait(1s)
    expect tab.texts(css("[role=option]")) is [offered] and offered.starts_with(kept)
  })
}

table Prefix | typed: Str {
  bare       | ""
  trunk      | "0"
  plus       | "+33 "
  dialed     | "0033 (0)"
}

table Mark | typed: Str {
  nothing  | ""
  space    | " "
  no_break | "\u{a0}"
  dash     | "–"
  slash    | "/"
  comma    | ", "
  dot      | "·"
}

data Dialing { prefix: Prefix, mark: Mark }

fn Dialing.text(self, groups: Str) -> Text { @prefix.typed + groups.replace(" ", @mark.typed) }

// Two of the groups are the same, since a search drops a word that's repeated.
test "each search finds a phone that Add refuses as a duplicate's, however they're written" (
  saved: Dialing,
  typed: Dialing,
) {
  set_time_limit(5m)
  play(() => {
    studio = open_studio()
    ids = ["6 12 12 34 56", "6 12 12 34 57"].map(groups => {
      studio.enter("Bea", studio.flyer, 0, phone: saved.text(groups))
    })

    search = typed.text("6 12 12 34 56")
    expect studio.enter("Bea", studio.flyer, 0, phone: search) fails e
      and e.message.contains("already")
    expect studio.ann.send(Server.directory.page(Query { search })).rows.map(it => it.id)
      == ids[..1]
    expect studio.owner.send(Server.directory.could_keep("", search)).map(it => it.listed.id)
      == ids[..1]
    expect studio.ann.send(Server.directory.suggest(search)).people.map(it => it.id) == ids[..1]
  })
}
