// A newcomer, as they're saved. A Lead has what the figures need, and who they are is in a Contact.
import time { Date }
import ../share/details { EmailAddress, Note, PersonName, Phone }
import ../share/happenings { Happening, Status }
import ../share/phones { are_one_number, digits }
import ./names

pub data Timeline {
  first_contact: Date,
  visits: List<Date> = [],
  declined: Date? = none,
  joined: Date? = none,
}

// Someone who declined may still change their mind and join.
pub fn Timeline.status(self) -> Status {
  if @joined is not none { :joined } else if @declined is not none { :declined } else { :undecided }
}

// How many days after their first contact `day` is. The first contact itself is day 0.
pub fn Timeline.age_on(self, day: Date) -> Int {
  Int(day.day_number()) - @first_contact.day_number()
}

pub fn Timeline.age_at_joining(self) -> Int? { @joined.map(day => @age_on(day)) }

pub fn Timeline.are_in_order(self) -> Bool {
  // A rule and a mutation both call this, so only this claim would notice a slip in it.
  spec visits_follow = every visit in @visits { not (visit < @first_contact) }
  spec is_decided_early = (@declined is some(declined) and declined < @first_contact)
    or (@joined is some(joined) and joined < @first_contact)
  claim result == (visits_follow and not is_decided_early)

  @visits.all(day => day >= @first_contact)
    and (@declined else @first_contact) >= @first_contact
    and (@joined else @first_contact) >= @first_contact
}

// Whether each of these dates has come, or else was saved before. A change of time zone can leave a
// saved date a day ahead.
pub fn Timeline.have_come(self, today: Date, saved: Timeline) -> Bool {
  (@first_contact <= today or @first_contact == saved.first_contact)
    and @visits.all(day => day <= today or saved.visits.has(day))
    and ((@declined else today) <= today or @declined == saved.declined)
    and ((@joined else today) <= today or @joined == saved.joined)
}

pub data Correction { source_id: Text, reason: Text, author_id: Text, at: Moment }

// The source isn't a field to overwrite. It's the one that was entered, or else the last
// correction's, so it can't change without leaving a trace.
pub data Lead {
  entered_source_id: Text,
  corrections: List<Correction> = [],
  dates: Timeline,
  is_set_aside: Bool = false,  // A duplicate or a mistake, which is left out of every figure.

  // The day that their latest call gave. It's in that call's history line too, but with it here,
  // the call list needn't read everyone's history.
  call_back: Date? = none,
}

pub fn Lead.source_id(self) -> Text {
  claim if @corrections.is_empty() {
    result == @entered_source_id
  } else {
    result == @corrections[@corrections.size - 1].source_id
  }

  @corrections.last()?.source_id else @entered_source_id
}

pub data Contact {
  name: PersonName,
  phone: Phone,
  email: EmailAddress,
  note: Note,
  wants_no_calls: Bool,
}

// A name isn't enough to go by, and nor is a number, which a family may share.
pub fn Contact.is_same_person(self, other: Contact) -> Bool {
  // A rule and the mutations both call this, so only these claims would notice a slip in it.
  spec are_namesakes = names.key(@name) == names.key(other.name)
  spec have_phones = not @phone.is_blank() and not other.phone.is_blank()
  spec have_emails = not @email.is_blank() and not other.email.is_blank()
  spec share_phone = have_phones and are_one_number(digits(@phone), digits(other.phone))
  spec share_email = have_emails and other.email.equals_no_case_ascii(@email)
  claim if share_phone or share_email { result == are_namesakes } else { not result }

  same_phone = phones.key(@phone) == phones.key(other.phone)
    and not (@phone.is_blank() or other.phone.is_blank())
  same_email =
    @email.equals_no_case_ascii(other.email) and not (@email.is_blank() or other.email.is_blank())
  (same_phone or same_email) and names.key(@name) == names.key(other.name)
}

// One line of a newcomer's history.
pub data Entry { happening: Happening, author_id: Text, at: Moment }
