// What can happen to a newcomer. The server saves these, and the page puts them into words.
import json { Json }
import time { Date }

pub type Milestone = visited | joined | declined
pub Milestone is Json

pub type Status = undecided | joined | declined

pub type CallResult = spoke | left_message | no_answer
pub CallResult is Json

// Another newcomer's entry, with the name that it had at the time.
pub data OtherEntry { id: Text, name: Text }
pub OtherEntry is Json

pub type Happening =
  | entered(source_name: Text)
  | renamed(was: Text, now: Text)
  | details_changed
  | first_contact_moved(was: Date, now: Date)
  | recorded(milestone: Milestone, day: Date)
  | taken_back(milestone: Milestone, day: Date)
  | called(outcome: CallResult, note: Text)
  | set_aside(reason: Text)
  | restored
  | duplicate_of(kept: OtherEntry)
  | kept_over(duplicate: OtherEntry)
  | took_date(milestone: Milestone, day: Date)
  | took_no_calls
  | called_with_day(outcome: CallResult, note: Text, call_back: Date)

pub Happening is Json

// ## Calls
// Calls were being saved before they could give a day to call back, so a Happening has two cases
// for them. Other code deals in a Call.

pub data Call { outcome: CallResult, note: Text, call_back: Date? }

pub fn Call.happening(self) -> Happening {
  claim result.call() == self

  if @call_back is some(day) {
    :called_with_day(@outcome, @note, day)
  } else {
    :called(@outcome, @note)
  }
}

pub fn Happening.call(self) -> Call? {
  claim (result is not none) == @is_call()

  match self {
    :called(outcome, note) => Call { outcome, note, call_back: none }
    :called_with_day(outcome, note, day) => Call { outcome, note, call_back: day }
    else => none
  }
}

pub fn Happening.is_call(self) -> Bool { self is :called(_, _) | :called_with_day(_, _, _) }
