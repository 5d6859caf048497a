import calls { Edit }
import server/access_test { Customer }
import server/scenarios { TestClient, anonymous }
import server/two_worlds
import ./account { joined, signed_in }
import ./main { play }
import ./people { invited }
import ./studio

// This finds each export by itself. It fails if a visitor or someone who has left can use one, or
// if the front desk can use one that's only for owners.
test "each route is only for those who may use it" with scenarios {
  set_time_limit(5m)
  access_test.run(play, set_up_users, [
    :shared("/_calls/account/join"),
    :shared("/_calls/reset/*"),
    :shared("/_calls/sources/list"),
    :shared("/_calls/studio/zones"),
  ])
}

// This plays a scene twice, changing only a secret, and fails if any route then sends an outsider
// something different.
test "only an owner can tell what a colleague's email address is" with scenarios {
  set_time_limit(5m)
  two_worlds.run(play, worlds => {
    (owner, (bo, _)) = (signed_in("owner"), invited("bo"))
    _ = worlds.secretly_either(
      owner: owner,
      outsiders: [bo, anonymous()],
      () => owner.post_call(Server.people.invite("Ann", "ann@example.com", :front_desk)),
      () => owner.post_call(Server.people.invite("Ann", "amy@example.com", :front_desk)),
    )
  })
}

const only_for_owners: List<Text> = [
  "/_calls/people/*",
  "/_calls/sources/* except /_calls/sources/list",
  "/_calls/studio/* except /_calls/studio/current /_calls/studio/zones",
]

// This is called for each of two users, on one server.
fn set_up_users(name: Str) -> Customer {
  (user, signed_out, owner) = (joined(name), joined("old-{name}"), signed_in("owner"))
  expect signed_out.post("/_calls/sign_out", "").status() == 204
  (leaver, leaver_id) = invited("left-{name}", :owner)
  change_settings(owner)
  Customer {
    people: [user],
    staff: [copy owner],
    staff_only: only_for_owners,
    refused: [(signed_out, "/_calls/account/me")],
    leavers: [(leaver, owner.new_call(Server.people.set_disabled(leaver_id, true)))],
  }
}

// The test can't make up an Edit that matches what's saved, so it's shown one.
fn change_settings(owner: TestClient) {
  saved = owner.send(Server.studio.current())
  _ = owner.send(Server.studio.set_timing(Edit.of(saved.timing, saved.timing)))
  _ = owner.send(Server.studio.set_zone(Edit.of(saved.zone, "Europe/Oslo")))
}
