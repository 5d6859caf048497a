import calls { Edit }
import server/access_test { Customer }
import server/scenarios { TestClient, anonymous }
import server/two_worlds
import ../share/details { Details }
import ../share/happenings { CallResult, Milestone }
import ./account { joined, signed_in }
import ./call_list
import ./comparison
import ./corrections
import ./dates
import ./directory
import ./expenses
import ./main { play }
import ./newcomers
import ./people { invited }
import ./profile
import ./scenes { date }
import ./sources
import ./studio

// This finds each export by itself. It fails if a visitor or someone who has left can use one, or
// if the front desk can use one that's only for owners.
test "each route is only for those who may use it" with scenarios {
  set_time_limit(5m)
  access_test.run(play, set_up_users, [:shared("/*")])  // The whole team shares its records.
}

// This plays a scene twice, changing only a secret, and fails if any route then sends an outsider
// something different.
test "only an owner can tell what a colleague's email address is" with scenarios {
  set_time_limit(5m)
  two_worlds.run(play, worlds => {
    (owner, (bo, _)) = (signed_in("owner"), invited("bo"))
    change_settings(owner)
    _ = worlds.secretly_either(
      owner: owner,
      outsiders: [bo, anonymous()],
      () => owner.post_call(Server.people.invite("Ann", "ann@example.com", :front_desk)),
      () => owner.post_call(Server.people.invite("Ann", "amy@example.com", :front_desk)),
    )

    // These queries have too many combinations of arguments for the test to try them all.
    for outsider in [bo, anonymous()] {
      _ = outsider.post_call(Server.comparison.people_from("ann@example.com", none, :all_time))
      _ = outsider.post_call(Server.directory.could_keep("", "ann@example.com"))
    }
  })
}

test "neither a stranger nor someone who has left can tell that a newcomer was entered"
    with scenarios {
  set_time_limit(5m)
  two_worlds.run(play, worlds => {
    (owner, (leaver, leaver_id)) = (signed_in("owner"), invited("bo"))
    _ = owner.send(Server.people.set_disabled(leaver_id, true))
    change_settings(owner)
    flyer = owner.send(Server.sources.add("Flyer"))
    _ = work_the_desk(owner, "noor", flyer)
    mia = Details { name: "Mia", phone: "555 010 2030", email: "mia@example.com" }
    entering = Server.newcomers.add(mia, flyer, owner.send(Server.studio.current()).today, true)
    _ = worlds.secretly(
      owner: owner,
      outsiders: [leaver, anonymous()],
      () => owner.post_call(entering),
    )

    // These queries have too many combinations of arguments for the test to try them all.
    for outsider in [leaver, anonymous()] {
      _ = outsider.post_call(Server.comparison.people_from(flyer, none, :all_time))
      _ = outsider.post_call(Server.directory.could_keep("", "Mia"))
    }
  })
}

test "only an owner can tell what was spent" with scenarios {
  set_time_limit(5m)
  two_worlds.run(play, worlds => {
    (owner, (bo, _)) = (signed_in("owner"), invited("bo"))
    change_settings(owner)
    flyer = owner.send(Server.sources.add("Flyer"))
    _ = work_the_desk(owner, "noor", flyer)
    _ = worlds.secretly(
      owner: owner,
      outsiders: [bo, anonymous()],
      () => owner.post_call(Server.expenses.record(flyer, "75", date(1, 1), date(3, 1))),
    )

    // These queries have too many combinations of arguments for the test to try them all.
    for outsider in [bo, anonymous()] {
      _ = outsider.post_call(Server.comparison.people_from(flyer, none, :all_time))
      _ = outsider.post_call(Server.directory.could_keep("", "noor"))
    }
  })
}

// These list what may be used after `except`, so that a route that's added later is refused too.
const not_for_outsiders = """
  /_calls/* except /_calls/account/join /_calls/account/sign_in /_calls/reset/* /_calls/sign_out
  """

const not_for_the_front_desk = """
  /_calls/* except /_calls/account/* /_calls/reset/* /_calls/sign_out /_calls/sources/list
  /_calls/session /_calls/studio/current /_calls/studio/zones /_calls/newcomers/* /_calls/profile/*
  /_calls/dates/* /_calls/call_list/* /_calls/comparison/* /_calls/corrections/log
  /_calls/directory/*
  """

// This is called for each of two users, on one server.
fn set_up_users(name: Str) -> Customer {
  (desk, signed_out, owner) = (joined(name), joined("old-{name}"), signed_in("owner"))
  expect signed_out.post("/_calls/sign_out", "").status() == 204
  (leaver, leaver_id) = invited("left-{name}", :owner)
  _ = owner.send(Server.people.set_disabled(leaver_id, true))
  change_settings(owner)
  id = work_the_desk(desk, name, owner.send(Server.sources.add(name)))
  set_a_duplicate_aside(desk, owner, id)
  Customer {
    people: [copy desk],
    staff: [owner],
    staff_only: [not_for_the_front_desk, "/newcomers.csv"],
    refused: [
      (signed_out, not_for_outsiders),
      (leaver, not_for_outsiders),
      (desk, not_for_the_front_desk),
    ],
  }
}

// The test can't make up an Edit that matches what's saved, so it's shown one.
fn change_settings(owner: TestClient) {
  saved = owner.send(Server.studio.current())
  _ = owner.send(Server.studio.set_timing(Edit.of(saved.timing, saved.timing)))
  _ = owner.send(Server.studio.set_zone(Edit.of(saved.zone, "Europe/Oslo")))
}

// Returns the newcomer's id.
fn work_the_desk(desk: TestClient, name: Str, source_id: Str) -> Text {
  entered = Details { name, phone: "555 010 2030", email: "{name}@example.org", note: name }
  today = desk.send(Server.studio.current()).today
  id = desk.send(Server.newcomers.add(entered, source_id, today, true))
  _ = desk.send(Server.newcomers.update(id, Edit.of(entered, entered)))
  for outcome in CallResult.all { desk.send(Server.call_list.log_call(id, outcome, name)) }
  for milestone in [Milestone.joined, :declined] {
    desk.send(Server.dates.record(id, milestone, today))
    desk.send(Server.dates.take_back(id, milestone, today))
  }

  id
}

// The two end up with the same details, so that the test's copy of an Edit fits either.
fn set_a_duplicate_aside(desk: TestClient, owner: TestClient, kept_id: Str) {
  kept = desk.send(Server.profile.of(kept_id))
  entered = Details { ..kept.details, name: "{kept.details.name}-again" }
  id = desk.send(Server.newcomers.add(entered, kept.source.source_id, kept.today, true))
  owner.send(Server.corrections.set_aside(id, "Entered twice", kept_id))
  _ = desk.send(Server.newcomers.update(id, Edit.of(entered, kept.details)))
}
