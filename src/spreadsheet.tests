import server/scenarios { anonymous }
import ./corrections
import ./main { play }
import ./scenes { open_studio }

test "only the owner can download the newcomers" with scenarios {
  play(() => {
    studio = open_studio()
    studio.correct(studio.enter_joiner("Mia", studio.flyer, 40, 31), studio.radio, "Misheard")
    studio.record(studio.enter("Noor", studio.flyer, 2), :declined, 1)
    studio.owner.send(
      Server.corrections.set_aside(studio.enter("Twin", studio.flyer, 2), "Entered twice")
    )
    sheet = studio.owner.get("/newcomers.csv")
    expect not sheet.contains("Twin")
    expect sheet.contains("Mia,,,Radio,Flyer,2027-01-20,0,,2027-02-20,joined late\r\n")
    expect sheet.contains("Noor,,,Flyer,Flyer,2027-02-27,0,2027-02-28,,too new\r\n")
    expect studio.ann.get("/newcomers.csv").status() == 403
    expect anonymous().get("/newcomers.csv").status() == 401
  })
}
