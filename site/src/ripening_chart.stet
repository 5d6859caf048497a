// How each source's share grows from first contact to the end of the span.
import ../../src/comparison { SourceFigures }

// Each of `sources` has someone counted.
pub view RipeningChart(sources: List<SourceFigures>, span: Int) {
  var chosen_day: Int? = none
  var pointed_at: Text? = none
  live day = min(@chosen_day else span, span)
  live looks = choose_looks(sources.map(it => it.number))

  // The top of the scale is a multiple of 20, so that each quarter of it is a round number.
  live top = max(20, (sources.map(it => it.share?.percent else 0).max() else 0).ceil_div(20) * 20)

  <section class="stack">
    <hgroup>
      <h2>"How soon they join"</h2>
      <p>"The same people, by days since first contact. A dashed line has few people behind it."</p>
    </hgroup>
    <div class="ripening">
      <div class="plot">
        <div class="scale">
          for quarter in reverse 0..=4 { <span>"{@top * quarter / 4}%"</span> }
        </div>
        <svg
          viewBox="0 0 {span} {@top}"
          preserveAspectRatio="none"
          role="img"
          aria-label="The share who had joined by each day"
        >
          for quarter in 0..=4 {
            <line class="grid" x1="0" x2={span} y1={@top * quarter / 4} y2={@top * quarter / 4}/>
          }
          <line class="cursor" x1={@day} x2={@day} y1="0" y2={@top}/>
          for i, source in sources {
            look = @looks[i]
            is_dimmed = @pointed_at is some(id) and id != source.id
            <polyline
              class="series-{look}"
              class.dashed={not source.has_enough}
              class.dimmed={is_dimmed}
              points={points(source.percent_by_day, @top)}
            />
            if has_beads(look) {
              <path
                class="beads series-{look}"
                class.dimmed={is_dimmed}
                d={beads(source.percent_by_day, @top)}
              />
            }
          }
        </svg>
        <div class="days">
          <input
            type="range"
            aria-label="Day to read"
            min="0"
            max={span}
            value={@day}
            on.input={@chosen_day = value}
          />
          <span>"Day 0"</span>
          <span>"Day {span}"</span>
        </div>
      </div>
      <div class="legend">
        <h3>"Joined by day {@day}"</h3>
        for i, source in sources {
          look = @looks[i]
          <p
            class="series-{look}"
            on.pointerenter={@pointed_at = source.id}
            on.pointerleave={@pointed_at = none}
          >
            <i
              class="sample"
              class.beads={has_beads(look)}
              class.dashed={not source.has_enough}
            ></i>
            <span>{source.name}</span>" "<strong>"{source.percent_by_day[@day]}%"</strong>
          </p>
        }
      </div>
    </div>
  </section>
}

const look_count = 16

// A source's look is its number, so that it's the same on every chart. Those whose numbers are too
// high borrow the looks that this chart leaves spare.
fn choose_looks(numbers: [Int]) -> List<Int> {
  spare = List.filled_by(look_count, look => Int(look)).filter(look => not numbers.has(look))
  numbers.map(number => {
    if number < look_count { return number }
    earlier_borrowers = numbers.count(other => look_count <= other < number)
    spare.get(earlier_borrowers) else number % look_count
  })
}

expect choose_looks([19, 0, 16, 2]) == [3, 0, 1, 2]
expect choose_looks(List.filled_by(18, number => Int(number)))[15..] == [15, 0, 1]

// Sixteen colors alone would be too alike.
fn has_beads(look: Int) -> Bool { look >= look_count / 2 }

fn points(percents: [Int], top: Int) -> Text {
  List.filled_by(percents.size, day => "{day},{top - percents[day]}").join(" ")
}

// Each bead is a stroke of no length, which stays round however the chart is stretched.
fn beads(percents: [Int], top: Int) -> Text {
  days = List.filled_by(7, sixth => (percents.size - 1) * sixth / 6)
  days.map(day => "M{day},{top - percents[day]}h0").join(" ")
}

expect beads([0, 0, 5, 5, 10, 10, 20], 20)
  == "M0,20h0 M1,20h0 M2,15h0 M3,15h0 M4,10h0 M5,10h0 M6,0h0"
