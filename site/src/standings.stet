// Where a newcomer stands, in words and badges.
import ../../share/happenings { Status }
import ../../share/spans { Standing }

pub fn days(count: Int) -> Text { count.with_noun("day", "days") }

pub table status_label(status: Status) -> Str {
  :undecided => "Undecided"
  :joined    => "Joined"
  :declined  => "Declined"
}

pub view StatusBadge(status: Status) {
  <span class="badge" class.success={status is :joined} class.primary={status is :undecided}>
    {status_label(status)}
  </span>
}

pub table standing_label(standing: Standing) -> Str {
  :joined_in_time => "Joined in time"
  :joined_late    => "Joined later"
  :not_joined     => "Hasn't joined"
  :too_new        => "Too new"
  :set_aside      => "Set aside"
}

pub fn explain(standing: Standing, age: Int, span: Int) -> Text {
  match standing {
    :joined_in_time => "Counted as joining within {days(span)}."
    :joined_late => "Joined too late, so counted as not joining within {days(span)}."
    :not_joined if age == span => "Today is the last day on which a join counts."
    :not_joined => "Counted as not joining within {days(span)}."
    :too_new => "Too new to compare. They'll be counted in {days(span - age)}."
    :set_aside => "The owner has set this entry aside, so it's left out of every figure."
  }
}
