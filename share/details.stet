// What the front desk types about a newcomer. A form shows the message that follows each `where`.
import email { Email }
import ./phones { digits }

pub type PersonName = Text
  where not it.is_blank() and it.char_count() <= 80, "Enter a name of up to 80 characters."

pub type Phone = Text
  where it.size <= 30 and (it.is_blank() or digits(it).size >= 6),
    "Enter a phone number, or leave this blank."

pub type EmailAddress = Text
  where it.size <= 254 and (it.is_blank() or Email.read(it.trim()) is not none),
    "Enter an email address, or leave this blank."

pub type Note = Text where it.char_count() <= 500, "Keep the note to 500 characters."

pub data Details {
  name: PersonName,
  phone: Phone = "",
  email: EmailAddress = "",
  note: Note = "",
  wants_no_calls: Bool = false,
}
