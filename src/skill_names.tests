// Names that look alike are one name, so that a root's sessions aren't split between two skills.
import random
import server/scenarios
import ../share/curriculum { SkillId, SkillName }
import ./helpers { edit_skill, new_skill, refusal, signed_in, taken_by }
import ./main { play }
import ./samples { lead_with_starter_map, logarithms, unit_circle }
import ./skills

with scenarios

test "a skill can't be given another spacing of another's name, but can of its own" {
  play(() => {
    lead = lead_with_starter_map()
    lead.send(Server.skills.set_retired(unit_circle, each(false, true)))
    alike: List<SkillName> = ["Unit  circle", "unit\u{a0}CIRCLE"]
    for name in alike {
      expect refusal(() => new_skill(lead, name, :algebra)) == taken_by("Unit circle")
      expect refusal(() => edit_skill(lead, logarithms, name: name)) == taken_by("Unit circle")
    }

    expect refusal(() => new_skill(lead, "Unitcircle", :algebra)) is none
    expect refusal(() => edit_skill(lead, unit_circle, name: "Unit  circle")) is none
    expect lead.send(Server.skills.one(unit_circle)).details.name == "Unit  circle"
  })
}

// Unicode's White_Space characters.
const spaces =
  " \t\n\r\u{b}\u{c}\u{85}\u{a0}\u{1680}\u{2000}\u{2001}\u{2002}\u{2003}\u{2004}\u{2005}\u{2006}"
    + "\u{2007}\u{2008}\u{2009}\u{200a}\u{2028}\u{2029}\u{202f}\u{205f}\u{3000}"

// `text` is one way to type the name `plain`.
data Typed { plain: Text, text: SkillName }

fn draw_name(edit rng: random.Rng) -> Typed {
  plain = ["unit circle", "unitcircle", "a unit circle", "a unitcircle", "circle"][rng.below(5)]
  var text = draw_spaces(edit rng, rng.below(3))
  for i, word in plain.words().list() {
    if i > 0 { text.add(draw_spaces(edit rng, 1 + rng.below(3))) }
    text.add(if rng.below(2) == 0 { word.upper_ascii() } else { word })
  }

  Typed { plain, text: SkillName(text + draw_spaces(edit rng, rng.below(3))) }
}

fn draw_spaces(edit rng: random.Rng, count: Int) -> Text {
  choices = spaces.chars.list()
  List.filled_by(count, _ => "{choices[rng.below(choices.size)]}").join("")
}

test "however it's spaced, a name is refused just when another skill has it" (seed: Int) {
  set_time_limit(2m)
  play(() => {
    lead = signed_in("lead")
    var rng = random.new(seed), names = Map<SkillId, Typed>()
    for _ in 0..60 {
      (id, typed) = (SkillId(1 + rng.below(names.size + 1)), draw_name(edit rng))
      holders = names.filter((other, name) => other != id and name.plain == typed.plain)
      expected = holders.values().first().map(holder => taken_by(holder.text))
      if names.has(id) {
        lead.send(Server.skills.set_retired(id, rng.below(2) == 0))
        expect refusal(() => edit_skill(lead, id, name: typed.text)) == expected
      } else {
        expect refusal(() => new_skill(lead, typed.text, :algebra)) == expected
      }

      if expected is none { names[id] = typed }
    }

    expect lead.send(Server.skills.list()).map(skill => skill.details.name)
      == names.values().map(name => name.text)
  })
}
