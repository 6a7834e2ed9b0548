// What a skill is. A form shows the message that follows each `where`.

// Every page is sent the whole map, so it has to stay small.
pub const max_skills = 500

pub const max_refresher_days = 100

// A refresher is only judged by the topics that have this many sessions on each side of it.
pub const least_sessions_compared = 5

pub type SkillId = Int where 1 <= it <= max_skills, "There's no such skill."

// A session's topic is always a skill from the calculus strand.
pub table Strand | label: Str {
  calculus       | "Calculus"
  trigonometry   | "Trigonometry"
  functions      | "Functions"
  geometry       | "Geometry"
  algebra        | "Algebra"
  arithmetic     | "Arithmetic"
}

pub type SkillName = Text
  where not it.is_blank() and it.char_count() <= 40, "Enter a name of up to 40 characters."

pub type QuickCheck = Text where it.char_count() <= 200, "Keep the question to 200 characters."
pub type Lesson = Text where it.char_count() <= 1_000, "Keep the lesson to 1,000 characters."

// What the lead writes about a skill.
pub data Details {
  name: SkillName,
  strand: Strand,
  quick_check: QuickCheck = "",  // A question that shows a tutor whether the skill is shaky.
  lesson: Lesson = "",           // What a refresher on this skill should cover.
}

// Whether a new report can be about a skill, and whether it can be coming in the plan.
pub fn is_topic(details: Details, is_retired: Bool) -> Bool {
  details.strand == :calculus and not is_retired
}
