import calls { Edit }
import server/scenarios { anonymous }
import ./corrections
import ./main { play }
import ./scenes { TestStudio, open_studio }
import ./sources

test "only the owner can download the newcomers" with scenarios {
  play(() => {
    studio = open_studio()
    studio.correct(studio.enter_joiner("Mia", studio.flyer, 40, 31), studio.radio, "Misheard")
    studio.record(studio.enter("Noor", studio.flyer, 2), :declined, 1)
    studio.owner.send(
      Server.corrections.set_aside(studio.enter("Twin", studio.flyer, 2), "Entered twice")
    )
    sheet = studio.owner.get("/newcomers.csv")
    expect not sheet.contains("Twin")
    expect sheet.contains("Mia,,,Radio,Flyer,2027-01-20,0,,2027-02-20,joined late\r\n")
    expect sheet.contains("Noor,,,Flyer,Flyer,2027-02-27,0,2027-02-28,,too new\r\n")
    expect studio.ann.get("/newcomers.csv").status() == 403
    expect anonymous().get("/newcomers.csv").status() == 401
  })
}

// Each person's "Source" and "Source as entered".
fn source_cells(studio: TestStudio) -> List<List<Text>> {
  rows = csv.rows(studio.owner.get("/newcomers.csv").body, ',')
  expect rows.all(row => row.size == 10) and rows[0][3..5] == ["Source", "Source as entered"]
  rows[1..].map(row => [row[3], row[4]])
}

test "a correction doesn't read backward after its two sources swap names" with scenarios {
  play(() => {
    studio = open_studio()
    studio.correct(studio.enter("Mia", studio.flyer, 3), studio.radio, "Misheard")
    _ = studio.enter("Noor", studio.flyer, 2)
    expect source_cells(studio) == [["Radio", "Flyer"], ["Flyer", "Flyer"]]

    _ = studio.owner.send(Server.sources.rename(studio.flyer, Edit.of("Flyer", "X")))
    _ = studio.owner.send(Server.sources.rename(studio.radio, Edit.of("Radio", "Flyer")))
    _ = studio.owner.send(Server.sources.rename(studio.flyer, Edit.of("X", "Radio")))
    expect source_cells(studio) == [
      ["Flyer (formerly Radio)", "Radio (formerly Flyer, X)"],
      ["Radio (formerly Flyer, X)", "Radio (formerly Flyer, X)"],
    ]
  })
}
