// The owner has to be able to tell which of the chart's lines is whose.
import test_tabs { BrowserTab, css }
import server/scenarios
import ./main { play }
import ./scenes { open_studio }

with scenarios, test_tabs

test "sixteen lines among twenty sources each have a look of their own" {
  play(() => {
    studio = open_studio()
    added = List.filled_by(18, i => studio.add_source("Source {i}"))
    for number, source_id in [studio.flyer, studio.radio] + added {
      if number is 5 | 6 | 10 | 13 {
        studio.retire(source_id)
      } else {
        for _ in 0..10 { _ = studio.enter("Someone", source_id, 40) }
      }
    }

    tab = studio.ann.open_tab("/")
    expect tab.count(css(".plot polyline")) == 16 and tab.count(css(".dashed")) == 0
    expect Set.of(looks(tab).values()).size == 16
  })
}

const styles: Str = embed "../site/src/ripening_chart.css"

// A scene has no style sheet, so it only sees the looks' names.
test "each of the sixteen looks has a color of its own" {
  colors = List.filled_by(16, look => {
    rule = styles.cut_text(".series-{look} \{ --series: #").1 else panic("it has no color")
    Text(rule.first_bytes(6))
  })

  expect Set.of(colors).size == 16
}

// A source that has nobody has no line, but still has a place in the list.
type Gap = Int where 0 <= it <= 3
data Line { empty_sources_before: Gap, has_joined: Bool, is_recent: Bool }
type Lines = List<Line> where 2 <= it.size <= 16

test "however the lines are spread among the sources, no two look alike" (lines: Lines) {
  set_time_limit(5m)
  play(() => {
    studio = open_studio()
    var names: List<Text> = ["Flyer", "Radio"]
    for line in lines {
      var source_id = ""
      for _ in 0..=line.empty_sources_before {
        name = "Source {names.size}"
        source_id = studio.add_source(name)
        names.push(name)
      }

      id = studio.enter("Someone", source_id, if line.is_recent { 40 } else { 200 })
      if line.has_joined { studio.record(id, :joined, 40) }
    }

    tab = studio.ann.open_tab("/")
    for part in [".plot", ".legend"] { expect tab.count(css("{part} .dashed")) == lines.size }

    all_time = looks(tab)
    recent = looks(studio.ann.open_tab("/?period=quarter"))
    expect Set.of(all_time.values()).size == lines.size
    expect Set.of(recent.values()).size == lines.count(it => it.is_recent)

    // The first sixteen sources keep their looks, whichever others are drawn.
    for name in names[..min(16, names.size)] {
      if recent.get(name) is some(look) { expect all_time.get(name) == look }
    }
  })
}

test "the scale stays beside its lines, however tall the legend is" {
  set_time_limit(2m)
  test_tabs.browser_only()
  play(() => {
    studio = open_studio()
    tab = studio.ann.open_tab("/")
    for number in 0..16 {
      _ = studio.enter("Someone", studio.add_source("Source {number}"), 40)
      if number % 5 != 0 { continue }
      tab.reload()
      for width in [1280, 390] {
        tab.resize(width, 800)
        (plot, labels) =
          (tab.bounding_box(css(".plot svg")), tab.bounding_boxes(css(".scale span")))
        expect labels.size == 5
        for quarter, label in labels {
          grid_line = plot.y + plot.height * F64(quarter) / 4.0
          expect label.y <= grid_line <= label.y + label.height
        }
      }
    }
  })
}

// Reads each source's look from the legend, and checks that the line which it picks out has it too.
fn looks(tab: BrowserTab) -> Map<Text, Text> {
  var found = Map<Text, Text>()
  for i, name in tab.texts(css(".legend p span")) {
    entry = css(".legend p:nth-of-type({i + 1})")
    look = tab.attribute(entry, "class") else panic("it has no look")
    tab.hover(entry)
    expect tab.count(css(".plot polyline:not(.dimmed)")) == 1
    expect tab.count(css(".plot polyline.{look}:not(.dimmed)")) == 1
    expect tab.count(css(".plot .beads:not(.dimmed)")) == tab.count(css(".legend .{look} .beads"))
    found[name] = look
  }

  found
}
