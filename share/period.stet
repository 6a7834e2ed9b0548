// How far back the totals go. Each period but the last is a number of weeks that ends today.
import time

pub table Period | label: Str      | weeks: Int? {
  month          | "Last 4 weeks"  | 4
  term           | "Last 12 weeks" | 12
  ever           | "All time"      | none
}

// It's 0 for today and the six days before. A tutor who is east of UTC may already be on tomorrow,
// which is 0 too.
pub fn weeks_ago(day: time.Date, today: time.Date) -> Int {
  spec days_ago = today.day_number() - day.day_number()
  claim if days_ago < 0 { result == 0 } else { 7 * result <= days_ago < 7 * result + 7 }

  max(0, today.day_number() - day.day_number()) / 7
}

pub fn Period.has(self, day: time.Date, today: time.Date) -> Bool {
  spec days_ago = today.day_number() - day.day_number()
  claim result == match self {
    :month => days_ago < 28
    :term => days_ago < 84
    :ever => true
  }

  weeks = @weeks else return true
  weeks_ago(day, today) < weeks
}
