import test_tabs { css }
import server/scenarios
import ./main { play }
import ./scenes { open_studio }

test "a newcomer's page says how they're counted" with scenarios, test_tabs {
  cases: List<(Int, Bool, Str, Str)> = [
    (29, true, "Day 29 of 30", "Too new to compare. They'll be counted in 1 day."),
    (30, false, "Day 30 of 30", "Today is the last day on which a join counts."),
    (30, true, "Day 30 of 30", "Counted as joining within 30 days."),
    (31, true, "Day 31", "Joined too late, so counted as not joining within 30 days."),
    (31, false, "Day 31", "Counted as not joining within 30 days."),
  ]

  play(() => {
    studio = open_studio()
    for (age, joins_today, heading, explanation) in cases {
      id = studio.enter("Mia", studio.flyer, age)
      if joins_today { studio.record(id, :joined, 0) }
      tab = studio.ann.open_tab("/newcomers/{id}")
      expect tab.is_visible(heading) and tab.is_visible(explanation)
      expect tab.texts(css(".standing .badge"))
        == [if joins_today { "Joined" } else { "Undecided" }]
      expect tab.attribute(css("progress"), "value") == (if age == 29 { "29" } else { "30" })
      tab.close()
    }
  })
}
