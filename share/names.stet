// How a person's or a skill's name is written among other words.

// A name may end in a right-to-left letter, or begin a direction that it doesn't end, and either
// would reorder what follows it. This adds the invisible characters that go back to left-to-right,
// so the name itself reads as it would alone. Markup won't do, since an <option> holds only text.
pub fn contained(name: Str) -> Text {
  var isolates = 0, embeddings = 0, has_right_to_left = false
  for char in name.chars {
    match char {
      '\u{2066}'..='\u{2068}' => isolates += 1
      '\u{202a}' | '\u{202b}' | '\u{202d}' | '\u{202e}' => embeddings += 1
      else => if may_run_right_to_left(char) { has_right_to_left = true }
    }
  }

  if isolates + embeddings == 0 and not has_right_to_left { return name }

  // Ending more than are open does no harm.
  name + end_isolate.repeat(isolates) + end_embedding.repeat(embeddings) + left_to_right_mark
}

const end_isolate = "\u{2069}"
const end_embedding = "\u{202c}"
const left_to_right_mark = "\u{200e}"

// The right-to-left mark, and the blocks that Unicode sets aside for such scripts.
fn may_run_right_to_left(char: Char) -> Bool {
  char is '\u{200f}' | '\u{590}'..='\u{8ff}' | '\u{fb1d}'..='\u{fdff}' | '\u{fe70}'..='\u{feff}'
    | '\u{10800}'..='\u{10fff}' | '\u{1e800}'..='\u{1efff}'
}

expect contained("José (Ann)") == "José (Ann)"
