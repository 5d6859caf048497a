import calls { Edit }
import unicode
import extra/data_table { Query }
import server/scenarios
import ../share/details { Details }
import ./directory
import ./main { play }
import ./scenes { TestStudio, days_ago, open_studio }

// These ways of typing or pasting a name all read the same.
table Gap  | typed: Str {
  single   | " "
  double   | "  "
  no_break | "\u{a0}"
  tab      | "\t"
  wide     | "\u{3000}"
}

table Unseen  | typed: Str {
  nothing     | ""
  zero_width  | "\u{200b}"
  direction   | "\u{202a}"
  soft_hyphen | "\u{ad}"
}

table Apostrophe | typed: Str {
  straight       | "'"
  opening        | "‘"
  closing        | "’"
  modifier       | "\u{2bc}"
  acute          | "\u{b4}"
  grave          | "\u{60}"
  prime          | "\u{2032}"
}

table Hyphen | typed: Str {
  minus      | "-"
  hyphen     | "\u{2010}"
  no_break   | "\u{2011}"
  en_dash    | "\u{2013}"
  em_dash    | "\u{2014}"
}

table LetterI | typed: Str {
  small       | "i"
  capital     | "I"
  dotless     | "ı"
  dotted      | "İ"
}

data Typing {
  gap: Gap,
  unseen: Unseen,
  is_upper: Bool,
  apostrophe: Apostrophe,
  hyphen: Hyphen,
  letter_i: LetterI,
  has_loose_accents: Bool,
}

fn Typing.text(self, name: Str) -> Text {
  var typed = "{name} ".replace(" ", "{@gap.typed}{@unseen.typed}")
  typed = typed.replace("H", "H{@unseen.typed}")
  typed = typed.replace("'", @apostrophe.typed).replace("-", @hyphen.typed)
  typed = typed.replace("i", @letter_i.typed)
  if @is_upper { typed = unicode.upper(typed) }
  if @has_loose_accents { unicode.nfd(typed) } else { typed }
}

test "a name has one key however it's typed, and another if an accent differs" (typing: Typing) {
  plain = "Inès O'Hara-Li"
  expect key(typing.text(plain)) == key(plain)
  for other in ["Ines O'Hara-Li", "Înès O'Hara-Li", "Iṅès O'Hara-Li", "Inès O'Hara-Lí"] {
    expect key(typing.text(other)) != key(plain)
  }
}

test "no letter of any alphabet makes another name by changing its case" {
  for character in every_character() {
    name = "a{character}a"
    expect key(unicode.upper(name)) == key(name) and key(unicode.lower(name)) == key(name)
  }
}

test "no marks count as an apostrophe or a hyphen but those that README.md lists" {
  greek_copies: List<Text> = ["\u{1ffd}", "\u{1fef}"]
  typed = every_character().map(it => "{it}")
  expect typed.filter(it => key(it) == "'")
    == (Apostrophe.all.map(it => Text(it.typed)) + greek_copies).sorted()
  expect typed.filter(it => key(it) == "-") == Hyphen.all.map(it => Text(it.typed)).sorted()
}

// Unicode has no letters with two cases, and no punctuation, beyond these.
fn every_character() -> List<Char> {
  List.filled_by(0x20000, code => Char.of(code)).filter_map(it => it)
}

test "each route takes names for the same just if they read the same" (
  first: Typing,
  second: Typing,
) with scenarios {
  set_time_limit(5m)
  play(() => {
    studio = open_studio()
    saved = first.text("Zoë O'Hara-Li")
    id = studio.enter_details(with_phone(saved), studio.flyer, 0)
    _ = studio.add_source(saved)

    same = second.text("Zoë O'Hara-Li")
    expect studio.ann.send(Server.directory.page(Query { search: same })).rows.map(it => it.id)
      == [id]
    for route in Route.all {
      expect route.give(studio, same) fails e and e.message.contains("already")
      route.give(studio, second.text("{route.name} O'Hara-Li"))
    }
  })
}

// The ways in which a newcomer or a source comes to count under a name.
type Route = enter | retype | bring_back | add_source | rename

fn Route.give(self, studio: TestStudio, name: Str) {
  as_owner = TestStudio { ..studio, ann: studio.owner }  // Not even an owner may add a duplicate.
  match self {
    :enter => _ = as_owner.enter_details(with_phone(name), studio.radio, 0)
    :retype | :bring_back => {
      id = studio.enter("Mia", studio.flyer, 0)
      if self is :bring_back { studio.set_aside(id) }
      _ = as_owner.edit_details(id, Details { name: "Mia" }, with_phone(name))
      if self is :bring_back { studio.bring_back(id) }
    }
    :add_source => _ = studio.add_source(name)
    :rename => studio.rename(studio.radio, "Radio", name)
  }
}

fn with_phone(name: Str) -> Details { Details { name, phone: "5551234567" } }
