import test_tabs { BrowserTab, css }
import server/scenarios { wait }
import ./main { play }
import ./newcomer_table { three_newcomers }
import ./scenes { open_studio, table_rows }

with scenarios

test "typing a newcomer's name shows who has been entered under it" with test_tabs {
  play(() => {
    tab = three_newcomers().ann.open_tab("/add")
    tab.type("Name", "zoe")
    wait(1s)
    expect tab.texts(css(".suggestions p")) == ["Zoë Hart Feb 24, 2027 · (555) 010-2030"]
    tab.type("Name", "zoe lee")
    wait(1s)
    expect tab.count(css(".suggestions")) == 0
  })
}

test "a suggestion is marked just if it's set aside" with test_tabs {
  play(() => {
    studio = open_studio()
    (kit, kitty) = (studio.enter("Kit", studio.flyer, 25), studio.enter("Kitty", studio.flyer, 26))
    studio.set_aside(kit, keep: kitty)
    tab = studio.ann.open_tab("/add")
    tab.type("Name", "Kit")
    wait(1s)
    expect tab.texts(css(".suggestions p")) == ["Kit Set aside Feb 4, 2027", "Kitty Feb 3, 2027"]
  })
}

fn suggested(tab: BrowserTab, typed: Str) -> List<Text> {
  tab.type("Name", typed)
  wait(1s)
  tab.texts(css(".suggestions p a"))
}

test "Add waits for three bytes of a name" with test_tabs {
  play(() => {
    studio = open_studio()
    for name in ["Al", "Bø"] { _ = studio.enter(name, studio.flyer, 3) }
    tab = studio.ann.open_tab("/add")
    expect suggested(tab, "Al") == [] and suggested(tab, "Bø") == ["Bø"]
  })
}

// All of these match "ann lee". Each has the age of their first contact.
const ann_lees: List<(Text, Int)> = [
  ("Ann Lee", 90),
  ("Hannah Lee", 40),
  ("Anna Fleet", 30),
  ("Leeanne Cole", 20),
  ("Kathleen Mann", 10),
]

test "Add suggests the very name first, and says if there are more than five" with test_tabs {
  play(() => {
    studio = open_studio()
    for (name, age) in ann_lees { _ = studio.enter(name, studio.flyer, age) }
    five: List<Text> = ["Ann Lee", "Kathleen Mann", "Leeanne Cole", "Anna Fleet", "Hannah Lee"]
    tab = studio.ann.open_tab("/add")
    expect suggested(tab, "ann lee") == five and not tab.has_text(css(".suggestions"), "more")

    _ = studio.enter("Joanne Leeson", studio.flyer, 50)
    _ = studio.enter("Mia", studio.flyer, 0)
    expect suggested(tab, "Ann Lee") == five
    tab.click("See 1 more on Newcomers")
    expect table_rows(tab, 1) == five[1..] + ["Joanne Leeson", "Ann Lee"]
  })
}

test "the link to more suggestions keeps a name's punctuation" with test_tabs {
  play(() => {
    studio = open_studio()
    name = "Jo & Al +1 #2 100%"
    for age in 0..7 { _ = studio.enter(name, studio.flyer, age) }
    _ = studio.enter("Jo", studio.flyer, 0)
    tab = studio.ann.open_tab("/add")
    expect suggested(tab, name).size == 5
    tab.click("See 2 more on Newcomers")
    expect tab.value(css("input[type=search]")) == name and table_rows(tab, 1).size == 7
  })
}

test "the matches for half a name don't stay while the whole name is looked up" with test_tabs {
  play(() => {
    studio = open_studio()
    for (name, age) in ann_lees + [("Joanne Leeson", 50)] {
      _ = studio.enter(name, studio.flyer, age)
    }

    tab = studio.ann.open_tab("/add")
    expect not suggested(tab, "Ann Le").has("Ann Lee")
    tab.set_network(:offline)
    tab.press_in("Name", "e")
    expect tab.value("Name") == "Ann Lee" and tab.count(css(".suggestions")) == 0
    tab.set_network(:ok)
    wait(10s)
    expect tab.texts(css(".suggestions p a")).first() == "Ann Lee"
  })
}
