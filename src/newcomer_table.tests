import test_tabs { BrowserTab, css }
import server/scenarios { wait }
import ../share/details { Details }
import ./directory
import ./main { play }
import ./scenes { TestStudio, busy_studio, days_ago, open_studio, table_rows }

with scenarios

pub fn three_newcomers() -> TestStudio {
  studio = open_studio()
  zoe = Details { name: "Zoë Hart", phone: "(555) 010-2030", email: "zh@example.com" }
  _ = studio.enter_details(zoe, studio.flyer, 5, has_visited: true)
  studio.correct(studio.enter_joiner("Abe", studio.flyer, 9, 1), studio.radio, "Misheard")
  studio.set_aside(studio.enter("Max", studio.flyer, 1))
  studio
}

test "everyone is listed, with the latest first contact first" with test_tabs {
  play(() => {
    tab = three_newcomers().ann.open_tab("/")
    expect tab.texts(css("header nav a")) == ["Compare", "Calls", "Newcomers", "Add"]
    tab.click("Newcomers")
    expect not tab.is_visible("Download")
    expect table_rows(tab, 6) == [
      "Max |  | Flyer | Feb 28, 2027 | Set aside | 0",
      "Zoë Hart | (555) 010-2030 | Flyer | Feb 24, 2027 | Undecided | 1",
      "Abe |  | Radio Corrected | Feb 20, 2027 | Joined | 0",
    ]
  })
}

test "the list can be searched, filtered and sorted" with test_tabs {
  play(() => {
    studio = three_newcomers()
    tab = studio.ann.open_tab("/newcomers")
    cases: List<(Text, Text)> = [
      ("search=hart+zoe", "Zoë Hart"),
      ("search=555-0102", "Zoë Hart"),
      ("search=zh@", "Zoë Hart"),
      ("filter=source:{studio.radio}", "Abe"),
      ("filter=status:undecided", "Zoë Hart"),
      ("filter=status:set_aside", "Max"),
      ("sort=name", "Abe, Max, Zoë Hart"),
      ("sort=status", "Zoë Hart, Abe, Max"),
    ]
    for (query, names) in cases {
      tab.visit("/newcomers?{query}")
      expect table_rows(tab, 1).join(", ") == names
    }
  })
}

test "the longest search and filter that someone could need are read to their ends" {
  play(() => {
    studio = open_studio()
    source_ids = List.filled_by(30, i => studio.add_source("Source {i}"))
    (name, email) = ("𠮷".repeat(80), "{"a".repeat(64)}@{"{"b".repeat(61)}.".repeat(3)}com")
    details = Details { name, phone: "5550102030", email }
    _ = studio.enter_details(details, source_ids[29], 0)

    statuses = "status:joined,status:declined,status:set_aside,status:undecided"
    filter = "{source_ids.map(id => "source:{id}").join(",")},{statuses}"
    for (phone, total) in [("5550102030", 1), ("5550102031", 0)] {
      query = Query { search: "{name} {email} {phone}", filter }
      expect studio.ann.send(Server.directory.page(query)).total == total
    }
  })
}

test "the pages of a long list have each person once" {
  play(() => {
    owner = busy_studio()
    var ids = List<Text>()
    for number in 1..=7 {
      ids += owner.send(Server.directory.page(Query { page: number })).rows.map(row => row.id)
    }

    expect ids.size == 162 and Set.of(ids).size == 162
  })
}
