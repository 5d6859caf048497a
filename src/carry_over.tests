import calls { Edit }
import tasks
import test_tabs { BrowserTab, css }
import server/scenarios { wait }
import ./call_list
import ./cohort
import ./comparison
import ./corrections
import ./main { play }
import ./people { invited }
import ./scenes { TestStudio, days_ago, open_studio }
import ./studio

with scenarios

pub fn to_call(studio: TestStudio) -> List<Text> {
  studio.ann.send(Server.call_list.current()).to_call.map(it => "{it.details.name}: {it.days_left}")
}

test "someone who asked for no calls on a duplicate isn't called, even if it's brought back" {
  play(() => {
    studio = open_studio()
    katherine = studio.enter("Katherine Lund", studio.flyer, 25)
    kate = studio.enter("Kate Lund", studio.flyer, 25, wants_no_calls: true)
    studio.set_aside(kate, keep: katherine)
    expect to_call(studio) == []
    studio.bring_back(kate)
    expect to_call(studio) == []
  })
}

test "a duplicate's join counts for the kept entry, unless that has its own" {
  // How many days ago Mike and Michael joined, and how many of Radio's then joined in time or late.
  cases: List<(Int, Int?, Int, Int)> = [(10, none, 1, 0), (9, none, 0, 1), (10, 5, 0, 1)]
  (mike_joined, michael_joined, joined, joined_late) = cases[each(0..3)]
  play(() => {
    studio = open_studio()
    michael = studio.enter("Michael Ray", studio.radio, 40)
    mike = studio.enter("Mike Ray", studio.flyer, 38)
    studio.record(mike, :joined, mike_joined)
    if michael_joined is some(days) { studio.record(michael, :joined, days) }
    studio.set_aside(mike, keep: michael)

    rows = studio.ann.send(Server.comparison.of_sources(none, :all_time)).sources
    expect rows.map(it => it.name) == ["Radio", "Flyer"]
    expect rows[0].tally == cohort.Tally { joined, counted: 1, joined_late, too_new: 0 }
    expect rows[1].tally == cohort.Tally { joined: 0, counted: 0, joined_late: 0, too_new: 0 }
  })
}

fn fractions(studio: TestStudio) -> List<Text> {
  rows = studio.ann.send(Server.comparison.of_sources(none, :all_time)).sources
  rows.map(it => "{it.name}: {it.tally.joined} of {it.tally.counted}")
}

test "a join that was carried over counts on both entries once the duplicate is brought back" {
  play(() => {
    studio = open_studio()
    michael = studio.enter("Michael", studio.radio, 40)
    mike = studio.enter_joiner("Mike", studio.flyer, 38, 18)
    expect fractions(studio) == ["Flyer: 1 of 1", "Radio: 0 of 1"]
    studio.set_aside(mike, keep: michael)
    expect fractions(studio) == ["Radio: 1 of 1", "Flyer: 0 of 0"]
    studio.bring_back(mike)
    expect fractions(studio) == ["Flyer: 1 of 1", "Radio: 1 of 1"]
  })
}

test "with no kept entry, nothing is carried over" {
  play(() => {
    studio = open_studio()
    _ = studio.enter("Katherine Lund", studio.flyer, 25)
    studio.set_aside(studio.enter("Kate Lund", studio.flyer, 25, wants_no_calls: true))
    expect to_call(studio) == ["Katherine Lund: 5"]
  })
}

test "both histories name the other entry, and the kept one's shows just what it took"
    with test_tabs {
  play(() => {
    studio = open_studio()
    katherine = studio.enter("Katherine Lund", studio.radio, 25)
    for name in ["Kate Lund", "Katie Lund"] {
      id = studio.enter(name, studio.flyer, 20, wants_no_calls: true)
      studio.record(id, :visited, 15)
      studio.record(id, :declined, 10)
      studio.record(id, :joined, 5)
      studio.set_aside(id, keep: katherine)
    }

    tab = studio.ann.open_tab("/newcomers/{katherine}")
    expect tab.is_visible("Asked not to be called")
      and tab.is_visible("Radio · first contact Feb 4, 2027")
    expect tab.texts(css(".history .note")) == [
      "Kept this entry in place of its duplicate, Katie Lund",
      "Took the duplicate's request not to be called",
      "Took the duplicate's join on Feb 24, 2027",
      "Took the duplicate's decline on Feb 19, 2027",
      "Kept this entry in place of its duplicate, Kate Lund",
      "Entered, with the source Radio",
    ]
    expect tab.texts(css(".history small"))[..5].all(it => it.starts_with("Owner · Mar 1, 2027"))

    tab.click(css(".history li:nth-child(5) a"))
    expect tab.texts(css("h1")) == ["Kate Lund"]
    expect tab.texts(css(".history .note"))[..2] == [
      "Marked this entry as a duplicate of Katherine Lund",
      "Set this entry aside: Entered twice",
    ]
  })
}

// ## Refusals

// Returns why the owner is refused, and checks that neither entry nor history has changed.
fn why_refused(studio: TestStudio, id: Text, kept_id: Text) -> Text {
  pages = [id, kept_id].map(it => studio.profile(it))
  studio.set_aside(id, keep: kept_id) catch e {
    expect [id, kept_id].map(it => studio.profile(it)) == pages
    return e.message
  }

  panic("it wasn't refused")
}

test "a date before the kept entry's first contact refuses the whole step" {
  milestone = each(Milestone.joined, Milestone.declined)
  play(() => {
    studio = open_studio()
    sam = studio.enter("Sam Oh", studio.radio, 20)
    samuel = studio.enter("Samuel Oh", studio.flyer, 38, wants_no_calls: true)
    studio.record(samuel, milestone, 25)
    expect why_refused(studio, samuel, sam)
      == "The kept entry can't be marked as {milestone.name} on Feb 4, 2027. That's before their first contact, on Feb 9, 2027."
    studio.set_aside(sam, keep: samuel)
  })
}

test "a join is refused if it's before the kept entry's decline, or hasn't come" {
  play(() => {
    studio = open_studio()
    sam = studio.enter("Sam Oh", studio.radio, 20)
    studio.record(sam, :declined, 5)
    expect why_refused(studio, studio.enter_joiner("Samuel Oh", studio.flyer, 6, 0), sam)
      .contains("joined on Feb 23, 2027. They declined after that, on Feb 24, 2027.")

    // It's still the day before in Honolulu.
    sammy = studio.enter_joiner("Sammy Oh", studio.flyer, 6, 6)
    _ = studio.owner.send(Server.studio.set_zone(Edit.of(none, "Pacific/Honolulu")))
    expect why_refused(studio, sammy, sam)
      .ends_with("joined on Mar 1, 2027. That day hasn't come yet.")
  })
}

test "only an owner can name a kept entry, and only another one that isn't set aside" {
  play(() => {
    studio = open_studio()
    sam = studio.enter("Sam Oh", studio.radio, 20)
    samuel = studio.enter("Samuel Oh", studio.flyer, 38, wants_no_calls: true)
    expect studio.ann.send(Server.corrections.set_aside(samuel, "Entered twice", sam)) fails e
      and e.kind is :forbidden
    expect studio.set_aside(samuel, keep: "unknown") fails e and e.kind is :not_found
    for id in [sam, samuel] { expect studio.profile(id).history.size == 1 }

    expect why_refused(studio, samuel, samuel) == "Choose another entry to keep."
    (TestStudio { ..studio, owner: invited("bob", :owner).0 }).set_aside(sam)
    expect why_refused(studio, samuel, sam)
      == "Sam Oh has been set aside. Choose another entry to keep."
  })
}

test "if two owners each keep the entry that the other sets aside, one of them is refused" {
  play(() => {
    studio = open_studio()
    owners = [studio.owner, invited("bob", :owner).0]
    ids = [
      studio.enter("Sam Oh", studio.flyer, 25, wants_no_calls: true),
      studio.enter_joiner("Samuel Oh", studio.radio, 25, 3),
    ]
    first = each(0..2)
    replies = tasks.map_index(2, i => {
      (id, kept_id) = (ids[(first + i) % 2], ids[(first + i + 1) % 2])
      owners[i].post_call(Server.corrections.set_aside(id, "Entered twice", kept_id))
    })

    expect replies.count(reply => reply.status() == 200) == 1
    left = ids.map(id => studio.profile(id)).filter(it => not it.is_set_aside)
    expect left is [kept] and kept.status is :joined and kept.details.wants_no_calls
  })
}
