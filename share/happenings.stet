// What can happen to a newcomer. The server saves these, and the page puts them into words.
import json { Json }
import time { Date }

pub type Milestone = visited | joined | declined
pub Milestone is Json

pub type Status = undecided | joined | declined

pub type CallResult = spoke | left_message | no_answer
pub CallResult is Json

pub type Happening =
  | entered(source_name: Text)
  | renamed(was: Text, now: Text)
  | details_changed
  | first_contact_moved(was: Date, now: Date)
  | recorded(milestone: Milestone, day: Date)
  | taken_back(milestone: Milestone, day: Date)
  | called(outcome: CallResult, note: Text)
  | set_aside(reason: Text)
  | restored

pub Happening is Json
