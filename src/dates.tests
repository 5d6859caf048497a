import tasks
import test_tabs { css }
import server/scenarios { wait }
import ./main { play }
import ./scenes { days_ago, open_studio }

with scenarios

test "someone visits, declines, and then joins after all" with test_tabs {
  play(() => {
    studio = open_studio()
    tab = studio.ann.open_tab("/newcomers/{studio.enter("Mia", studio.flyer, 10)}")
    for (milestone, day) in [("decline", "2027-02-25"), ("visit", "2027-02-21")] {
      tab.click("Record {milestone}")
      tab.type("On which day?", day)
      tab.click("Save")
    }

    expect not tab.is_visible("Record decline")
    tab.click("Record join")
    tab.click("Save")
    expect tab.texts(css(".dates li div")) == [
      "First contact Feb 19, 2027 · day 0",
      "Visited Feb 21, 2027 · day 2",
      "Declined Feb 25, 2027 · day 6",
      "Joined Mar 1, 2027 · day 10",
    ]
  })
}

test "a wrong date can be mended, and the history says so" with test_tabs {
  play(() => {
    studio = open_studio()
    id = studio.enter("Mia", studio.flyer, 10)
    studio.record(id, :joined, 2)
    tab = studio.ann.open_tab("/newcomers/{id}")
    tab.click("Change the first contact")
    tab.type("On which day?", "2027-02-28")
    tab.click("Save")
    expect tab.is_visible("They visited, joined or declined before that day.")
    tab.type("On which day?", "2027-02-09")
    tab.click("Save")
    tab.click("Remove the join on Feb 27, 2027")
    tab.click("Remove it")
    expect tab.texts(css(".dates li small")) == ["Feb 9, 2027 · day 0"]
    expect tab.texts(css(".history p")) == [
      "Removed the join on Feb 27, 2027",
      "Moved the first contact from Feb 19, 2027 to Feb 9, 2027",
      "Recorded a join on Feb 27, 2027",
      "Entered, with the source Flyer",
    ]
  })
}

test "a date that can't be right is refused, with the reason" {
  play(() => {
    studio = open_studio()
    id = studio.enter("Mia", studio.flyer, 10)
    studio.record(id, :visited, 10)
    studio.record(id, :declined, 5)
    refusals: List<(Milestone, Int, Str)> = [
      (:joined, -1, "That day hasn't come yet."),
      (:visited, 11, "That's before their first contact, on Feb 19, 2027."),
      (:visited, 10, "That day's visit has already been recorded."),
      (:declined, 0, "They already declined, on Feb 24, 2027."),
      (:joined, 6, "They declined after that, on Feb 24, 2027. If they didn't, remove that first."),
    ]
    for (milestone, days, reason) in refusals {
      expect studio.record(id, milestone, days) fails e and e.message == reason
    }
  })
}

test "if two people record a join at once, one date stands and the other person is told" {
  play(() => {
    studio = open_studio()
    (id, desks) = (studio.enter("Mia", studio.flyer, 10), [copy studio.ann, copy studio.owner])
    replies =
      tasks.map_index(2, i => desks[i].post_call(Server.dates.record(id, :joined, days_ago(i))))
    expect replies.count(reply => reply.contains("They already joined")) == 1
    winner = replies.find_where(reply => reply.status() == 200) else panic("both were refused")
    expect studio.profile(id).steps.map(step => step.day) == [days_ago(winner)]
  })
}

test "a screen that's out of date can't remove a newer date" {
  play(() => {
    studio = open_studio()
    (id, milestone) =
      (studio.enter("Mia", studio.flyer, 10), each(Milestone.visited, :joined, :declined))
    studio.record(id, milestone, 5)
    removing = Server.dates.take_back(id, milestone, days_ago(5))
    studio.ann.send(removing)
    studio.record(id, milestone, 4)
    expect studio.owner.send(removing) fails e
      and e.message == "Someone has already removed that date."
  })
}

test "a page that was left open overnight offers the new day, and a lost reply does no harm"
    with test_tabs {
  play(() => {
    studio = open_studio()
    tab = studio.ann.open_tab("/newcomers/{studio.enter("Mia", studio.flyer, 0)}")
    tab.hide()
    wait(16h)
    tab.show()
    wait(5s)
    tab.click("Record visit")
    tab.set_network(:lost_reply(1))
    tab.click("Save")
    wait(45s)
    expect tab.texts(css(".dates li small")) == ["Mar 1, 2027 · day 0", "Mar 2, 2027 · day 1"]
    expect not tab.is_visible("On which day?")
  })
}
