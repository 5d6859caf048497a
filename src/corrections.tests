import calls { Edit }
import test_tabs { css }
import server/scenarios { becomes_true, kill, start, wait }
import ./main { play }
import ./people { invited }
import ./profile
import ./scenes { TestStudio, open_studio, table_rows }
import ./sources

with scenarios

test "the owner corrects a source, and the front desk sees what it was" with test_tabs {
  play(() => {
    studio = open_studio()
    address = "/newcomers/{studio.enter("Mia", studio.flyer, 3)}"
    (office, desk) = (studio.owner.open_tab(address), studio.ann.open_tab(address))
    office.click("Correct source")
    office.type("The right source", "Flyer")
    office.type("Why?", "She heard the advert")
    office.click("Save correction")
    expect office.is_visible("Their source is already Flyer.")
    office.type("The right source", "Radio")
    office.click("Save correction")

    expect becomes_true(5s, () => desk.is_visible("Corrected"))
    expect desk.texts(css(".source strong")) == ["Radio"]
    expect desk.texts(css(".correction p")) == ["Flyer → Radio", "She heard the advert"]
    expect desk.has_text(css(".correction small"), "Owner · Mar 1, 2027")
  })
}

test "a correction stays visible after it's reversed, set aside and restarted" with test_tabs {
  play(() => {
    studio = open_studio()
    id = studio.enter("Mia", studio.flyer, 3)
    studio.correct(id, studio.radio, "Misheard")
    studio.correct(id, studio.flyer, "Right the first time")
    studio.set_aside(id)
    kill()
    start([])

    tab = studio.ann.open_tab("/corrections")
    expect table_rows(tab, 5) == [
      "Mia | Radio | Flyer | Right the first time | Owner",
      "Mia | Flyer | Radio | Misheard | Owner",
    ]
    tab.visit("/newcomers/{id}")
    expect tab.texts(css(".correction del")) == ["Flyer", "Radio"]
  })
}

test "a correction still names an owner who has left, and follows a renamed source" with test_tabs {
  play(() => {
    studio = open_studio()
    (bo, bo_id) = invited("bo", :owner)
    id = studio.enter("Mia", studio.flyer, 3)
    (TestStudio { ..studio, owner: bo }).correct(id, studio.radio, "Misheard")
    _ = studio.owner.send(Server.people.set_disabled(bo_id, true))
    studio.rename(studio.flyer, "Flyer", "Leaflet")

    // These are the two calls that remove or replace a colleague's name.
    expect studio.owner.post_call(Server.people.withdraw(bo_id)).contains("in_use")
    expect studio.owner.post_call(Server.people.invite("cy", "bo@example.com", :owner))
      .contains("taken")
    expect table_rows(studio.ann.open_tab("/corrections"), 5)
      == ["Mia | Leaflet (formerly Flyer) | Radio | Misheard | bo"]
  })
}

test "the front desk can't correct a source or set an entry aside" with test_tabs {
  play(() => {
    studio = open_studio()
    (ann, id) = (studio.ann, studio.enter("Mia", studio.flyer, 3))
    tab = ann.open_tab("/newcomers/{id}")
    expect not tab.is_visible("Correct source") and not tab.is_visible("Set aside…")

    seen = Seen.of(ann.send(Server.profile.of(id)).source)
    expect ann.send(Server.corrections.correct_source(seen, studio.radio, "Oops")) fails e
      and e.message == "Only the owner can correct a saved source."
    expect ann.send(Server.corrections.set_aside(id, "Oops")) fails e and e.kind is :forbidden
    expect ann.send(Server.corrections.bring_back(id)) fails e and e.kind is :forbidden
  })
}

test "an owner is stopped once if the source was corrected while they typed" with test_tabs {
  play(() => {
    studio = open_studio()
    id = studio.enter("Mia", studio.flyer, 3)
    seen = Seen.of(studio.owner.send(Server.profile.of(id)).source)
    tab = studio.owner.open_tab("/newcomers/{id}")
    tab.click("Correct source")
    tab.type("The right source", "Radio")
    tab.type("Why?", "Misheard")
    studio.correct(id, studio.radio, "Misheard")
    studio.correct(id, studio.flyer, "Right the first time")
    wait(5s)
    tab.click("Save correction")
    expect tab.has_text(css("body"), "has changed since")
    expect studio.owner.send(Server.corrections.correct_source(seen, studio.radio, "Late")) fails e
      and e.code == "changed_elsewhere"

    tab.click("Save correction")
    expect tab.count(css(".correction")) == 3
  })
}

test "an entry that's set aside takes no more dates until it's brought back" with test_tabs {
  play(() => {
    studio = open_studio()
    id = studio.enter("Mia", studio.flyer, 3)
    tab = studio.owner.open_tab("/newcomers/{id}")
    tab.click("Set aside…")
    tab.type("Why?", "Entered twice")
    tab.click("Set aside")
    expect tab.is_visible("Set this entry aside: Entered twice")
    expect not tab.is_visible("Record join")
    expect studio.record(id, :joined, 0) fails e
      and e.message == "The owner has set this entry aside."
    tab.click("Bring back")
    studio.record(id, :joined, 0)
  })
}

test "swapping two sources' names doesn't turn a correction around" with test_tabs {
  play(() => {
    studio = open_studio()
    studio.correct(studio.enter("Mia", studio.flyer, 3), studio.radio, "Misheard")
    studio.rename(studio.flyer, "Flyer", "Spare")
    studio.rename(studio.radio, "Radio", "Flyer")
    studio.rename(studio.flyer, "Spare", "Radio")
    expect table_rows(studio.ann.open_tab("/corrections"), 3)
      == ["Mia | Radio (formerly Flyer, Spare) | Flyer (formerly Radio)"]
  })
}

type OneOfThree = Int where 0 <= it <= 2
data SourceStep { source: OneOfThree, is_rename: Bool }
type SourceSteps = List<SourceStep> where 6 <= it.size <= 12

test "each correction still shows what its sources were called that day" (steps: SourceSteps)
    with test_tabs {
  set_time_limit(5m)
  play(() => {
    studio = open_studio()
    id = studio.enter("Mia", studio.flyer, 3)
    source_ids = [studio.flyer, studio.radio, studio.add_source("Fair")]
    var names: List<sources.SourceName> = ["Flyer", "Radio", "Fair"]
    var current = 0, made = List<(Text, Text)>()
    for i, step in steps {
      if step.is_rename {
        renaming: Edit<sources.SourceName> = Edit.of(names[step.source], "Name {i.zero_pad(2)}")
        names[step.source] =
          studio.owner.send(Server.sources.rename(source_ids[step.source], renaming))
      } else if step.source != current {
        studio.correct(id, source_ids[step.source], "Misheard")
        made.push((names[current], names[step.source]))
        current = step.source
      }
    }

    tab = studio.ann.open_tab("/newcomers/{id}")
    on_their_page = tab.texts(css(".correction p:first-child"))
    tab.visit("/corrections")
    for lines in [on_their_page, table_rows(tab, 3).reversed()] {
      for i, (was, now) in made { expect lines[i].cut_text(was).1?.contains(now) == true }
    }
  })
}
