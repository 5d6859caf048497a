// The choices of span and period that go above a screen's figures.
import calls { Edit }
import locale
import time { Date }
import ../../share/periods { Period }
import ../../share/spans { Span }
import ../../src/studio { Studio, Timing }
import ./layout { Field }
import ./standings { days }

pub view Choices(current: Studio, edit span: Span?, edit period: Period, is_owner: Bool) {
  <div class="row">
    <SpanPicker timing={current.timing} tried={edit @span} may_choose={is_owner}/>
    <PeriodPicker period={edit @period} today={current.today}/>
  </div>
  if @period is :between(first, last) {
    <DatesForm period={edit @period} first={first} last={last}/>
  }
}

const usual_spans: List<Span> = [7, 14, 30, 60, 90]

// Trying a span only changes this screen. The owner can then make it the studio's.
view SpanPicker(timing: Timing, edit tried: Span?, may_choose: Bool) {
  live shown = @tried else timing.span

  <div class="segmented" role="group" aria-label="Span">
    for span in 1..=365 if usual_spans.has(span) or span == timing.span or span == @shown {
      <button
        aria-pressed={span == @shown}
        on.click={@tried = if span == timing.span { none } else { span }}
      >
        {days(span)}
      </button>
    }
  </div>
  if @shown != timing.span {
    <span class="muted">"The studio's span is {days(timing.span)}."</span>
    if may_choose {
      <button
        class="link"
        on.click={
          await Server.studio.set_timing(Edit.of(timing, Timing { ..timing, span: @shown }))
          @tried = none
        }
      >
        "Make it {days(@shown)}"
      </button>
    }
  }
}

view PeriodPicker(edit period: Period, today: Date) {
  live chosen: Text = if @period is :between(_, _) { "between" } else { @period.text() }

  <label class="row end">
    "First contact"
    <select
      value={@chosen}
      on.change={if value != @chosen { @period = Period.read(value) else last_month(today) }}
    >
      for preset in periods.presets key preset.text() {
        <option value={preset.text()}>{label(preset)}</option>
      }
      <option value="between">{label(last_month(today))}</option>
    </select>
  </label>
}

fn last_month(today: Date) -> Period {
  last = today.with_day(1).plus_days(-1) else panic("today is far from the calendar's start")
  :between(last.with_day(1), last)
}

// The dates take effect together, since a period may be backward while only one has been changed.
view DatesForm(edit period: Period, first: Date, last: Date) {
  fn show(start: Date, end: Date) {
    chosen = Period.between(start, end)
    if chosen.problem() is some(reason) { fail calls.invalid(reason) }
    @period = chosen
  }

  <form
    class="chosen-dates"
    on.submit={
      show(form)
      form.reset()
    }
  >
    <Field label="From" name="start" type="date" value={first} required/>
    <Field label="To" name="end" type="date" value={last} required/>
    <button>"Show"</button>
  </form>
}

table label(period: Period) -> Str {
  :all_time      => "Any time"
  :year          => "The last 12 months"
  :half_year     => "The last 6 months"
  :quarter       => "The last 3 months"
  :between(_, _) => "Between two dates"
}

// For the middle of a sentence.
pub fn in_words(period: Period) -> Text {
  :between(first, last) = period else return label(period).lower_ascii()
  "{locale.date(first)} to {locale.date(last)}"
}
