// A term's worth of made-up reports on the starter map, for tests and for screenshots:
//
//     echo 'busy_term().open_tab("/").screenshot("gaps")' | stet eval src/main.stet
import random
import test_tabs { css }
import server/scenarios { TestClient }
import ../share/curriculum { SkillId }
import ../share/prerequisites { Prerequisites, has_way_down }
import ../share/session { Mark, Session }
import ./helpers { day, joined }
import ./main { play }
import ./reports
import ./samples { lead_with_starter_map }
import ./skills { Skill }

// How many students in a hundred are shaky on a skill.
table shaky_percent(name: Str) -> Int {
  "Fractions"                           => 24
  "Factoring" or "Unit circle"          => 45
  "Exponent rules" or "Composition" or "Logarithms" => 30
  "Reading graphs" or "Area and volume" => 18
  else                                  => 4
}

// Returns the lead.
pub fn busy_term() -> TestClient {
  lead = lead_with_starter_map()
  tutors = ["maya", "tomas", "priya"].map(name => joined(name))
  for i, held in made_up(lead.send(Server.skills.list())) {
    _ = tutors[i % tutors.size].send(Server.reports.file(held))
  }

  lead
}

fn map_of(all_skills: [Skill]) -> Prerequisites {
  Prerequisites { builds_on: Map.of(all_skills, skill => (skill.id, skill.builds_on)) }
}

fn made_up(all_skills: [Skill]) -> List<Session> {
  map = map_of(all_skills)
  topics = all_skills.filter(skill => skill.details.strand == :calculus)
  var rng = random.new(7), sessions = List<Session>()
  for _ in 0..140 {
    topic = topics[rng.below(topics.size)].id
    beneath = map.beneath(topic)
    var marks = Map<SkillId, Mark>()
    for skill in all_skills {
      // Now and then, a tutor finds trouble where the map has no link.
      if not beneath.has(skill.id) and (skill.details.name != "Unit circle" or rng.below(8) > 0) {
        continue
      }

      roll = rng.below(100)
      if roll < shaky_percent(skill.details.name) { marks[skill.id] = :shaky }
      if roll >= 80 { marks[skill.id] = :solid }
    }

    sessions.push(Session { topic, day: day(-rng.below(84)), marks })
  }

  sessions
}

// Each root's name and number of sessions, by a plain search, with the most first.
fn plain_ranking(all_skills: [Skill]) -> List<(Text, Int)> {
  (map, sessions) = (map_of(all_skills), made_up(all_skills))
  counts = all_skills.map(skill => {
    helped = sessions.count(held => {
      held.marks.get(skill.id) == :shaky
        and not held.marks.any(
          (other, mark) => mark is :shaky and has_way_down(map, skill.id, other)
        )
    })

    (Text(skill.details.name), Int(helped))
  })

  counts.filter(it => it.1 > 0).sorted_by(it => -it.1)
}

test "with many roots, the diagram groups the rarest and the ranking has a second page"
    with scenarios, test_tabs {
  set_time_limit(2m)
  play(() => {
    lead = busy_term()
    (tab, expected) = (lead.open_tab("/"), plain_ranking(lead.send(Server.skills.list())))
    expect tab.texts(css(".roots a")) == expected[..10].map(it => it.0)
    expect tab.is_visible("{expected.size - 10} other roots")
    expect tab.texts(css(".helped")) == expected[..10].map(it => "{it.1}")

    tab.click("Next page")
    expect tab.texts(css("tbody a")) == expected[10..].map(it => it.0)
    expect tab.texts(css(".together")).last() == "100% of those with a gap"
  })
}
