// Says in a sentence what the comparison shows, and what it doesn't.
import locale
import ../../src/comparison { SourceFigures }

pub fn of(sources: [SourceFigures]) -> Text {
  Ranking { best, behind, close } =
    rank(sources) else return "It's too early to rank them, until two have enough people counted."

  ahead = "{quoted(best)} is clearly ahead of {locale.list(behind.map(quoted))}."

  // Two sources that are both close to the best may still be far from each other.
  level = if close is [other] {
    "It's too close to call between {quoted(best)} and {quoted(other)}."
  } else {
    "{quoted(best)} isn't clearly ahead of {locale.list(close.map(quoted), list_type: :disjunction)}."
  }

  if close.is_empty() { ahead } else if behind.is_empty() { level } else { "{ahead} {level}" }
}

fn quoted(source: SourceFigures) -> Text { "“{source.name}”" }

data Ranking { best: SourceFigures, behind: List<SourceFigures>, close: List<SourceFigures> }

// `sources` has the best first.
fn rank(sources: [SourceFigures]) -> Ranking? {
  // Each source that has enough people is named once, and no other is.
  spec with_enough = sources.filter(source => source.has_enough)
  claim (result is none) == (with_enough.size < 2)
  claim if result is some(Ranking { best, behind, close }) {
    best == with_enough[0] and is_permutation(behind + close, with_enough[1..])
  }

  // The best is called clearly ahead of just those whose likely range is wholly below its own.
  claim if result is some(Ranking { best, behind, close }) and best.share is some(top) {
    (every other in behind { other.share is some(theirs) and theirs.high < top.low })
      and every other in close {
        if other.share is some(theirs) { theirs.high >= top.low }
      }
  }

  judged = sources.filter(source => source.has_enough)
  if judged.size < 2 { return none }

  (best, others) = (judged[0], judged[1..])
  Ranking {
    best,
    behind: others.filter(other => is_clearly_ahead(best, other)),
    close: others.filter(other => not is_clearly_ahead(best, other)),
  }
}

fn is_clearly_ahead(source: SourceFigures, other: SourceFigures) -> Bool {
  source.share is some(top) and other.share is some(theirs) and theirs.high < top.low
}
