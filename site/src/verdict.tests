import messages

type Middle = Int where 30 <= it <= 70
type Margin = Int where 1 <= it <= 20
type WithShare = SourceFigures where it.share is not none
data Drawn { percent: Middle, margin: Margin, row: WithShare }
type Several = List<Drawn> where 2 <= it.size <= 6

test "each sentence is true of the sources that it names" (drawn: Several)
    with messages.Intl = messages.English {} {
  best_first = drawn.sorted_by(it => -it.percent)
  verdict = of(List.filled_by(drawn.size, i => figures(i, best_first[i])))
  for i in 0..drawn.size { expect verdict.contains("“{i}”") }

  for sentence in verdict.split_text(". ") {
    named = List
      .filled_by(drawn.size, i => i)
      .filter(i => sentence.contains("“{i}”"))
      .map(i => best_first[i])
    if sentence.contains("too close to call between") {
      expect named.all(one => named.all(other => ranges_meet(one, other)))
    } else if sentence.starts_with("“0” is clearly ahead of") {
      expect not named[1..].any(other => ranges_meet(named[0], other))
    } else {
      expect sentence.starts_with("“0” isn't clearly ahead of")
      expect named.all(other => ranges_meet(named[0], other))
    }
  }
}

fn ranges_meet(one: Drawn, other: Drawn) -> Bool {
  (one.percent - other.percent).abs() <= one.margin + other.margin
}

fn figures(number: Int, drawn: Drawn) -> SourceFigures {
  Drawn { percent, margin, row } = drawn
  var source = SourceFigures { ..row, name: "{number}", has_enough: true }
  if edit source.share is some(share) {
    (share.percent, share.low, share.high) = (percent, percent - margin, percent + margin)
  }

  source
}
