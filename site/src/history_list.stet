// A newcomer's history, put into words.
import locale
import ../../share/happenings { Call, CallResult, Happening, Milestone }
import ../../src/history { HistoryLine }

pub view HistoryList(lines: List<HistoryLine>) {
  <section class="history">
    <h2>"History"</h2>
    <ol class="list">
      for i, line in lines key lines.size - i {
        <li>
          <div>
            <p class="note">{describe(line.happening)}</p>
            <small>"{line.author} · {locale.date_time(line.at)}"</small>
          </div>
          if line.happening is :duplicate_of(other) | :kept_over(other) {
            <a href="/newcomers/{other.id}">"See that entry"</a>
          }
        </li>
      }
    </ol>
  </section>
}

fn describe(happening: Happening) -> Text {
  match happening {
    :entered(source_name) => "Entered, with the source {source_name}"
    :renamed(was, now) => "Changed the name from {was} to {now}"
    :details_changed => "Changed the contact details"
    :first_contact_moved(was, now) =>
      "Moved the first contact from {locale.date(was)} to {locale.date(now)}"
    :recorded(milestone, day) => "Recorded a {noun(milestone)} on {locale.date(day)}"
    :taken_back(milestone, day) => "Removed the {noun(milestone)} on {locale.date(day)}"
    :called(_, _) | :called_with_day(_, _, _) =>
      describe_call(happening.call() else panic("both of those are calls"), gives_day: true)
    :set_aside(reason) => "Set this entry aside: {reason}"
    :restored => "Brought this entry back"
    :duplicate_of(kept) => "Marked this entry as a duplicate of {kept.name}"
    :kept_over(duplicate) => "Kept this entry in place of its duplicate, {duplicate.name}"
    :took_date(milestone, day) => "Took the duplicate's {noun(milestone)} on {locale.date(day)}"
    :took_no_calls => "Took the duplicate's request not to be called"
  }
}

pub fn describe_call(call: Call, gives_day: Bool) -> Text {
  var words = Text(call_label(call.outcome))
  if gives_day and call.call_back is some(day) { words.add(", to call back on {locale.date(day)}") }
  if not call.note.is_blank() { words.add(": {call.note}") }
  words
}

pub table noun(milestone: Milestone) -> Str {
  :visited  => "visit"
  :joined   => "join"
  :declined => "decline"
}

pub table call_label(outcome: CallResult) -> Str {
  :spoke        => "Spoke to them"
  :left_message => "Left a message"
  :no_answer    => "No answer"
}
