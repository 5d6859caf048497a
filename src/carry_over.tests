import server/scenarios
import ../share/details { Details }
import ./call_list
import ./cohort
import ./comparison
import ./corrections
import ./main { play }
import ./newcomers
import ./scenes { TestStudio, days_ago, open_studio }

with scenarios

fn enter_uncalled(studio: TestStudio, name: Str, age: Int) -> Text {
  details = Details { name, wants_no_calls: true }
  studio.ann.send(Server.newcomers.add(details, studio.flyer, days_ago(age), false))
}

fn set_aside(studio: TestStudio, id: Str, kept_id: Text?) {
  studio.owner.send(Server.corrections.set_aside(id, "Entered twice", kept_id))
}

fn to_call(studio: TestStudio) -> List<Text> {
  studio.ann.send(Server.call_list.current()).to_call.map(it => "{it.details.name}: {it.days_left}")
}

test "someone who asked for no calls on a duplicate isn't called, even if it's brought back" {
  play(() => {
    studio = open_studio()
    katherine = studio.enter("Katherine Lund", studio.flyer, 25)
    kate = enter_uncalled(studio, "Kate Lund", 25)
    set_aside(studio, kate, katherine)
    expect to_call(studio) == []
    studio.owner.send(Server.corrections.bring_back(kate))
    expect to_call(studio) == []
  })
}

test "a duplicate's join counts for the kept entry, unless that has its own" {
  // How many days ago Mike and Michael joined, and how many of Radio's then joined in time or late.
  cases: List<(Int, Int?, Int, Int)> = [(10, none, 1, 0), (9, none, 0, 1), (10, 5, 0, 1)]
  (mike_joined, michael_joined, joined, joined_late) = cases[each(0..3)]
  play(() => {
    studio = open_studio()
    michael = studio.enter("Michael Ray", studio.radio, 40)
    mike = studio.enter("Mike Ray", studio.flyer, 38)
    studio.record(mike, :joined, mike_joined)
    if michael_joined is some(days) { studio.record(michael, :joined, days) }
    set_aside(studio, mike, michael)

    rows = studio.ann.send(Server.comparison.of_sources(none, :all_time)).sources
    expect rows.map(it => it.name) == ["Radio", "Flyer"]
    expect rows[0].tally == cohort.Tally { joined, counted: 1, joined_late, too_new: 0 }
    expect rows[1].tally == cohort.Tally { joined: 0, counted: 0, joined_late: 0, too_new: 0 }
  })
}
