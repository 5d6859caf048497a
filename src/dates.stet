// The days on which a newcomer first got in touch, visited, joined or declined.
import calls
import time { Date }

pub fn check_day(day: Date, today: Date) {
  if day > today { fail calls.invalid("That day hasn't come yet.") }

  // A date field reads a year that's typed as "27" as the year 27.
  if day.year < 2000 { fail calls.invalid("That's too long ago. Check the year.") }
}
