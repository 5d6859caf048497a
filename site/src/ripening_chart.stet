// How each source's share grows from first contact to the end of the span.
import ../../src/comparison { SourceFigures }

// Each of `sources` has someone counted.
pub view RipeningChart(sources: List<SourceFigures>, span: Int) {
  var chosen_day: Int? = none
  var pointed_at: Text? = none
  live day = min(@chosen_day else span, span)

  // The top of the scale is a multiple of 20, so that each quarter of it is a round number.
  live top = max(20, (sources.map(it => it.share?.percent else 0).max() else 0).ceil_div(20) * 20)

  <section class="stack">
    <hgroup>
      <h2>"How soon they join"</h2>
      <p>"The same people, by days since first contact. A dashed line has few people behind it."</p>
    </hgroup>
    <div class="ripening">
      <div class="plot">
        <div class="scale">
          for quarter in reverse 0..=4 { <span>"{@top * quarter / 4}%"</span> }
        </div>
        <svg
          viewBox="0 0 {span} {@top}"
          preserveAspectRatio="none"
          role="img"
          aria-label="The share who had joined by each day"
        >
          for quarter in 0..=4 {
            <line class="grid" x1="0" x2={span} y1={@top * quarter / 4} y2={@top * quarter / 4}/>
          }
          <line class="cursor" x1={@day} x2={@day} y1="0" y2={@top}/>
          for source in sources {
            <polyline
              class="series-{source.number % colors}"
              class.dashed={not source.has_enough}
              class.dimmed={@pointed_at is some(id) and id != source.id}
              points={points(source.percent_by_day, @top)}
            />
          }
        </svg>
        <div class="days">
          <input
            type="range"
            aria-label="Day to read"
            min="0"
            max={span}
            value={@day}
            on.input={@chosen_day = value}
          />
          <span>"Day 0"</span>
          <span>"Day {span}"</span>
        </div>
      </div>
      <div class="legend">
        <h3>"Joined by day {@day}"</h3>
        for source in sources {
          <p
            class="series-{source.number % colors}"
            on.pointerenter={@pointed_at = source.id}
            on.pointerleave={@pointed_at = none}
          >
            <span>{source.name}</span>" "<strong>"{source.percent_by_day[@day]}%"</strong>
          </p>
        }
      </div>
    </div>
  </section>
}

const colors = 8

fn points(percents: [Int], top: Int) -> Text {
  List.filled_by(percents.size, day => "{day},{top - percents[day]}").join(" ")
}
