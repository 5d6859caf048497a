import server/scenarios { anonymous }
import ./main { play }
import ./scenes { TestStudio, open_studio }

test "only the owner can download the newcomers" with scenarios {
  play(() => {
    studio = open_studio()
    studio.correct(studio.enter_joiner("Mia", studio.flyer, 40, 31), studio.radio, "Misheard")
    studio.record(studio.enter("Noor", studio.flyer, 2), :declined, 1)
    studio.set_aside(studio.enter("Twin", studio.flyer, 2))
    sheet = studio.owner.get("/newcomers.csv")
    expect not sheet.contains("Twin")
    expect sheet.contains("Mia,,,Radio,Flyer,2027-01-20,0,,2027-02-20,joined late\r\n")
    expect sheet.contains("Noor,,,Flyer,Flyer,2027-02-27,0,2027-02-28,,too new\r\n")
    expect studio.ann.get("/newcomers.csv").status() == 403
    expect anonymous().get("/newcomers.csv").status() == 401
  })
}

// Each person's "Source" and "Source as entered".
fn source_cells(studio: TestStudio) -> List<List<Text>> {
  rows = csv.rows(studio.owner.get("/newcomers.csv").body, ',')
  expect rows.all(row => row.size == 10) and rows[0][3..5] == ["Source", "Source as entered"]
  rows[1..].map(row => [row[3], row[4]])
}

test "a correction doesn't read backward after its two sources swap names" with scenarios {
  play(() => {
    studio = open_studio()
    studio.correct(studio.enter("Mia", studio.flyer, 3), studio.radio, "Misheard")
    _ = studio.enter("Noor", studio.flyer, 2)
    expect source_cells(studio) == [["Radio", "Flyer"], ["Flyer", "Flyer"]]

    studio.rename(studio.flyer, "Flyer", "X")
    studio.rename(studio.radio, "Radio", "Flyer")
    studio.rename(studio.flyer, "X", "Radio")
    expect source_cells(studio) == [
      ["Flyer (formerly Radio)", "Radio (formerly Flyer, X)"],
      ["Radio (formerly Flyer, X)", "Radio (formerly Flyer, X)"],
    ]
  })
}

// There are few names, so that one source often takes a name that the other has had.
type Title = Int where 0 <= it <= 3
type Change = rename_first(Title) | rename_second(Title) | correct
type Changes = List<Change> where 3 <= it.size <= 8

const titles: List<Text> = ["Flyer", "Radio", "Fair, spring", "The \"Post\""]

test "a row gives every name that its two sources have had, and no other" (changes: Changes)
    with scenarios {
  set_time_limit(5m)
  play(() => {
    studio = open_studio()
    (mia, ids) = (studio.enter("Mia", studio.flyer, 3), [studio.flyer, studio.radio])
    var had: List<List<Text>> = [["Flyer"], ["Radio"]]  // Each source's names, latest first.
    var current = 0
    for change in changes {
      (source, title) = match change {
        :rename_first(title) => (0, titles[title])
        :rename_second(title) => (1, titles[title])
        :correct => {
          current = 1 - current
          studio.correct(mia, ids[current], "Misheard")
          continue
        }
      }

      if had.any(names => names[0] == title) { continue }
      studio.rename(ids[source], had[source][0], title)
      had[source].insert(0, title)
    }

    cells = source_cells(studio)[0]
    for column, names in [had[current], had[0]] {
      expect cells[column].starts_with(names[0])
      expect titles.all(title => cells[column].contains(title) == names.has(title))
    }
  })
}
