// Which first contacts a comparison is about.
import time { Date }

pub type Period = all_time | year | half_year | quarter | between(first: Date, last: Date)

// The periods that run back from today. They have no end.
pub const presets: List<Period> = [:all_time, :year, :half_year, :quarter]

pub fn Period.has(self, day: Date, today: Date) -> Bool {
  months = match self {
    :all_time => return true
    :between(first, last) => return first <= day and day <= last
    :year => 12
    :half_year => 6
    :quarter => 3
  }

  today.plus_months(-months) is some(start) and day >= start
}

// Why this period can't be chosen, or none if it can.
pub fn Period.problem(self) -> Text? {
  :between(first, last) = self else return none
  if first.year < 2000 { return "A period can't start before 2000. Check the year." }
  if last < first { return "A period can't end before it starts." }
  none
}

// As it's written in an address or a call.
pub Period is Shown {
  fn text(self) -> Text {
    match self {
      :all_time => "all_time"
      :year => "year"
      :half_year => "half_year"
      :quarter => "quarter"
      :between(first, last) => "{first}_to_{last}"
    }
  }
}

pub Period is FromText {
  fn read(text: Str) -> Period? {
    (first, some(last)) =
      text.cut_text("_to_") else return presets.first_where(it => it.text() == text)
    Period.between(try Date.parse(first), try Date.parse(last))
  }
}
