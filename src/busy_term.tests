// A term's worth of made-up reports on the starter map, for tests and for screenshots:
//
//     echo 'busy_term().open_tab("/").screenshot("gaps")' | stet eval src/main.stet
import random
import server/scenarios { TestClient }
import ../share/curriculum { SkillId }
import ../share/prerequisites { Prerequisites }
import ../share/session { Mark, Session }
import ./account { joined, signed_in }
import ./reports { march_1 }
import ./skills { Skill }
import ./starter_map

// How many students in a hundred are shaky on a skill.
table shaky_percent(name: Str) -> Int {
  "Fractions"                           => 24
  "Factoring" or "Unit circle"          => 45
  "Exponent rules" or "Composition" or "Logarithms" => 30
  "Reading graphs" or "Area and volume" => 18
  else                                  => 4
}

// Returns the lead.
pub fn busy_term(sessions: Int = 140) -> TestClient {
  lead = signed_in("lead")
  lead.send(Server.starter_map.load())
  tutors = ["maya", "tomas", "priya"].map(name => joined(name))
  for i, held in made_up(lead.send(Server.skills.list()), sessions) {
    _ = tutors[i % tutors.size].send(Server.reports.file(held))
  }

  lead
}

pub fn made_up(all_skills: [Skill], count: Int) -> List<Session> {
  map = Prerequisites { builds_on: Map.of(all_skills, skill => (skill.id, skill.builds_on)) }
  topics = all_skills.filter(skill => skill.details.strand == :calculus)
  var rng = random.new(7), sessions = List<Session>()
  for _ in 0..count {
    topic = topics[rng.below(topics.size)].id
    beneath = map.beneath(topic)
    var marks = Map<SkillId, Mark>()
    for skill in all_skills {
      // Now and then, a tutor finds trouble where the map has no link.
      if not beneath.has(skill.id) and (skill.details.name != "Unit circle" or rng.below(8) > 0) {
        continue
      }

      roll = rng.below(100)
      if roll < shaky_percent(skill.details.name) { marks[skill.id] = :shaky }
      if roll >= 80 { marks[skill.id] = :solid }
    }

    sessions.push(Session { topic, day: march_1(-rng.below(84)), marks })
  }

  sessions
}
