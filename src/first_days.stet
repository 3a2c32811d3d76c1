// Keeps the first day on which each transaction number, or each order number, was seen.
import time
import ./records { Name }

pub type FirstDays { days: Map<Text, time.Date> }

pub fn FirstDays.new() -> FirstDays {
  claim every number: Name? {
    every day: time.Date { not result.seen_by(number, day) }
  }

  FirstDays { days: Map() }
}

pub fn FirstDays.add(edit self, seen: Name?, seen_on: time.Date) {
  claim every number: Name? {
    every day: time.Date {
      @seen_by(number, day)
        == ((old self).seen_by(number, day)
          or (number is not none and number == seen and seen_on <= day))
    }
  }

  if seen is some(name) and not @seen_by(seen, seen_on) { @days[name] = seen_on }
}

// Whether the number was seen on that day or earlier.
pub fn FirstDays.seen_by(self, number: Name?, day: time.Date) -> Bool {
  number is some(name) and @days.get(name) is some(first) and first <= day
}
