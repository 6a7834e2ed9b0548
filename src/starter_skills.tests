// The ids that the starter map gives to the skills in the tests of the plan.
import server/scenarios { TestClient }
import ../share/curriculum { SkillId }
import ./helpers { signed_in }
import ./starter_map

pub const fractions: SkillId = 1
pub const expanding_brackets: SkillId = 3
pub const exponent_rules: SkillId = 5
pub const factoring: SkillId = 6
pub const rational: SkillId = 7
pub const composition: SkillId = 15
pub const logarithms: SkillId = 16
pub const limits: SkillId = 20
pub const power_rule: SkillId = 22
pub const chain_rule: SkillId = 24
pub const related_rates: SkillId = 27

pub fn lead_with_starter_map() -> TestClient {
  lead = signed_in("lead")
  lead.send(Server.starter_map.load())
  lead
}
