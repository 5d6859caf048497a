// What can happen to a newcomer. The server saves these, and the page puts them into words.
import json { Json }
import time { Date }

pub type Milestone = visited | joined | declined
pub Milestone is Json

pub type Status = undecided | joined | declined

pub type CallResult = spoke | left_message | no_answer
pub CallResult is Json

// Another newcomer's entry, with the name that it had at the time.
pub data OtherEntry { id: Text, name: Text }
pub OtherEntry is Json

pub type Happening =
  | entered(source_name: Text)
  | renamed(was: Text, now: Text)
  | details_changed
  | first_contact_moved(was: Date, now: Date)
  | recorded(milestone: Milestone, day: Date)
  | taken_back(milestone: Milestone, day: Date)
  | called(outcome: CallResult, note: Text)
  | set_aside(reason: Text)
  | restored
  | duplicate_of(kept: OtherEntry)
  | kept_over(duplicate: OtherEntry)
  | took_date(milestone: Milestone, day: Date)
  | took_no_calls
  | called_with_day(outcome: CallResult, note: Text, call_back: Date)

pub Happening is Json

// Calls were being saved before they could give a day to call back, so they have two cases.
pub fn Happening.is_call(self) -> Bool { self is :called(_, _) | :called_with_day(_, _, _) }

pub fn Happening.call_back(self) -> Date? {
  if self is :called_with_day(_, _, day) { day } else { none }
}
