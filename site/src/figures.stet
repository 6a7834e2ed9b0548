// How numbers are written.

// A share that's short of the whole is never rounded up to 100%, nor one that's there down to 0%.
pub fn percent(part: Int, whole: Int) -> Text {
  if part <= 0 { return "0%" }
  if part >= whole { return "100%" }
  "{((part * 100 + whole / 2) / whole).clamp(1, 99)}%"
}

expect percent(2, 3) == "67%" and percent(0, 0) == "0%" and percent(3, 3) == "100%"
expect percent(999, 1000) == "99%" and percent(1, 1000) == "1%"

pub fn sessions(count: Int) -> Text { count.with_noun("session", "sessions") }
