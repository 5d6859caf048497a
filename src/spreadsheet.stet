// The owner's download, with a row for each newcomer who isn't set aside.
import csv
import error
import time { Date }
import server/backend { Now, Staff, User }
import server/http { Request }
import server/sheets
import server/verbs { Verbs }
import ./access { Newcomer }
import ./cohort
import ./state { database, State }

// Only an owner passes for `Staff`.
pub fn add_routes(edit router: backend.Router) {
  router.read("GET /newcomers.csv", (owner: Staff, request: Request, now: Now) => {
    database.read(request, db => {
      written = sheet(db, User.of_staff(owner), db.today(now)) catch e { fail error.other("{e}") }
      sheets.download("newcomers.csv", written)
    })
  })
}

fn sheet(db: State, user: User, today: Date) -> csv.Writer {
  var writer = csv.Writer.for_people(',', [:words, :codes, :words, :words, :words])
  writer.write_row([
    "Name",
    "Phone",
    "Email",
    "Source",
    "Source as entered",
    "First contact",
    "Visits",
    "Declined",
    "Joined",
    "At {db.span} days",
  ])
  for newcomer in access.newcomers_where(db, user, lead => not lead.is_set_aside) {
    writer.write_row(cells(db, user, newcomer, today))
  }

  writer
}

fn cells(db: State, user: User, newcomer: Newcomer, today: Date) -> List<Text> {
  Newcomer { lead, contact, .. } = newcomer
  [
    contact.name,
    contact.phone,
    contact.email,
    access.source(db, user, lead.source_id()).with_former_names(),
    access.source(db, user, lead.entered_source_id).with_former_names(),
    "{lead.dates.first_contact}",
    "{lead.dates.visits.size}",
    date_cell(lead.dates.declined),
    date_cell(lead.dates.joined),
    cohort.standing(lead, db.span, today).name.replace("_", " "),
  ]
}

fn date_cell(date: Date?) -> Text {
  if date is some(day) { "{day}" } else { "" }
}
