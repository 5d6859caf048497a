// Says in a sentence what the comparison shows, and what it doesn't.
import locale
import ../../src/comparison { SourceFigures }

// `sources` has the best first. One is only called clearly ahead if the likely ranges don't meet.
pub fn of(sources: [SourceFigures]) -> Text {
  judged = sources.filter(source => source.has_enough)
  if judged.size < 2 {
    return "It's too early to rank them, until two have enough people counted."
  }

  best = judged[0]
  var behind = List<Text>(), close = List<Text>()
  for other in judged[1..] {
    is_behind = other.share is some(theirs) and best.share is some(top) and theirs.high < top.low
    if is_behind { behind.push(quoted(other)) } else { close.push(quoted(other)) }
  }

  ahead = "{quoted(best)} is clearly ahead of {locale.list(behind)}."
  level = "It's too close to call between {locale.list([quoted(best)] + close)}."
  if close.is_empty() { ahead } else if behind.is_empty() { level } else { "{ahead} {level}" }
}

fn quoted(source: SourceFigures) -> Text { "“{source.name}”" }
