import calls { Edit }
import tasks
import server/scenarios { anonymous }
import ./main { play }
import ./people { invited }
import ./scenes { date, open_studio }
import ./sources

with scenarios

test "an expense's days may reach each limit" {
  (first, last) = each(
    (date(1, 1, 2026), date(1, 1)),
    (date(3, 1, 2028), date(3, 1, 2028)),
    (date(1, 1, 2000), date(1, 1, 2000)),
  )
  play(() => {
    studio = open_studio()
    _ = studio.spend(studio.radio, "75", first, last)
    expect studio.owner.send(Server.expenses.list()).map(it => (it.first_day, it.last_day))
      == [(first, last)]
  })
}

test "days past a limit are refused, with the reason" {
  (first, last, reason) = each(
    (date(1, 1, 2026), date(1, 2), "at most 366 days"),
    (date(3, 2, 2028), date(3, 2, 2028), "366 days after today"),
    (date(2, 1, 2028), date(3, 2, 2028), "366 days after today"),
    (date(12, 31, 1999), date(1, 1, 2000), "before 2000"),
    (date(1, 2), date(1, 1), "before the first"),
  )
  play(() => {
    studio = open_studio()
    expect studio.spend(studio.radio, "75", first, last) fails e and e.message.contains(reason)
    expect studio.owner.send(Server.expenses.list()).is_empty()
  })
}

test "an expense's source may be retired or renamed, but has to be on the list" {
  play(() => {
    studio = open_studio()
    studio.owner.send(Server.sources.set_retired(studio.radio, true))
    _ = studio.spend(studio.radio, "75", date(1, 1), date(1, 1))
    expect studio.spend("unknown", "75", date(1, 1), date(1, 1)) fails e and e.kind is :not_found
    _ = studio.owner.send(Server.sources.rename(studio.radio, Edit.of("Radio", "Podcast")))
    expect studio.owner.send(Server.expenses.list()).map(it => it.source)
      == ["Podcast (formerly Radio)"]
  })
}

test "the front desk and a stranger can't list, record or void" {
  play(() => {
    studio = open_studio()
    id = studio.spend(studio.radio, "75", date(1, 1), date(1, 1))
    listed = studio.owner.send(Server.expenses.list())
    for (caller, status) in [(studio.ann, 403), (anonymous(), 401)] {
      recording = Server.expenses.record(studio.radio, "75", date(1, 1), date(1, 1))
      expect caller.post_call(recording).status() == status
      expect caller.post_call(Server.expenses.list()).status() == status
      expect caller.post_call(Server.expenses.void(id, "Why not")).status() == status
      expect caller.post_call(Server.expenses.void("unknown", "Why not")).status() == status
    }

    expect studio.owner.send(Server.expenses.list()) == listed
  })
}

test "of two owners who void an expense at once, just one does" {
  play(() => {
    (studio, (bob, _)) = (open_studio(), invited("bob", :owner))
    id = studio.spend(studio.radio, "75", date(1, 1), date(1, 1))
    (both, names) = ([copy studio.owner, bob], ["Owner", "bob"])
    replies = tasks.map_index(2, i => both[i].post_call(Server.expenses.void(id, "Reason {i}")))
    expect replies.count(it => it.status() == 200) == 1
    winner = replies.find_where(it => it.status() == 200) else panic("one was accepted")
    shown =
      studio.owner.send(Server.expenses.list())[0].voiding.map(it => "{it.author}: {it.reason}")
    expect shown == "{names[winner]}: Reason {winner}"
  })
}
