// What the reports add up to. The server counts these, and the page draws them.
import ./curriculum { SkillId }

// How many sessions have this skill as a root.
pub data RootCount { skill: SkillId, sessions: Int }

// A topic's sessions, and the roots beneath them.
pub data TopicTally { key topic: SkillId, sessions: Int, with_gap: Int, roots: List<RootCount> }

// A row of the ranking. A refresher on the skill would help `sessions`, and together with those
// ranked above it, `reach`.
pub data RankedRoot { key skill: SkillId, sessions: Int, reach: Int }

// A session has a gap if any of its skills was shaky.
pub data Overview {
  sessions: Int,
  with_gap: Int,
  topics: List<TopicTally>,
  ranking: List<RankedRoot>,
}
