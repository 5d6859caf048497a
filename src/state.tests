// These tests break each rule in `State.rules` on purpose. The mutations never do, so nothing else
// would notice if a rule were weakened or removed.

fn saved_studio() -> State {
  var saved = State {}
  saved.sources.insert("flyer", Source { name: "Flyer" })
  saved.sources.insert("radio", Source { name: "Radio" })
  saved
}

// Returns whether the rules let Ann make this edit, if she has this role.
fn is_allowed(role: Role, make_edit: fn(edit State)) -> Bool {
  before = saved_studio()
  var after = copy before, tx = saved_state.fake_tx("ann", Moment.epoch(), role.rank())
  make_edit(edit after)
  saved_state.run_rules(before, after, edit tx)
  tx.broken_rule is none
}

fn who_may(make_edit: fn(edit State)) -> List<Role> {
  Role.all.filter(role => is_allowed(role, make_edit))
}

test "only an owner can set someone else's name" {
  expect who_may(db => db.names.put("ann", "Ann")) == [:front_desk, :owner]
  expect who_may(db => db.names.put("bo", "Bo")) == [:owner]
}

test "only an owner can change the list of sources, and nobody can delete one" {
  expect who_may(db => db.sources.put("poster", Source { name: "Poster" })) == [:owner]
  expect who_may(db => db.sources.put("flyer", Source { name: "Poster" })) == [:owner]
  expect who_may(db => db.sources.remove("flyer")) == []
}

test "only an owner can change the settings" {
  expect who_may(db => { db.span = 14 }) == [:owner]
  expect who_may(db => { db.notice = 3 }) == [:owner]
  expect who_may(db => { db.zone = "Europe/Oslo" }) == [:owner]
}
