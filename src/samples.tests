// Maps and reports that are small enough to count by hand. busy_term.tests has enough for
// screenshots.
import server/scenarios { TestClient }
import ../share/curriculum { SkillId }
import ./helpers { joined, new_skill, report, signed_in, start_on }
import ./starter_map

// ## The starter map
// A skill's name by itself always means its id in this map.

pub const fractions: SkillId = 1
pub const expanding_brackets: SkillId = 3
pub const exponent_rules: SkillId = 5
pub const factoring: SkillId = 6
pub const rational: SkillId = 7
pub const composition: SkillId = 15
pub const logarithms: SkillId = 16
pub const unit_circle: SkillId = 18
pub const limits: SkillId = 20
pub const derivative_as_limit: SkillId = 21
pub const power_rule: SkillId = 22
pub const product_rule: SkillId = 23
pub const chain_rule: SkillId = 24
pub const trig_derivatives: SkillId = 25
pub const exp_derivatives: SkillId = 26
pub const related_rates: SkillId = 27

pub fn lead_with_starter_map() -> TestClient {
  lead = signed_in("lead")
  lead.send(Server.starter_map.load())
  lead
}

// Returns the lead and Ann, with three topics coming and reports on two of them.
pub fn with_coming_topics() -> (TestClient, TestClient) {
  (lead, ann) = (lead_with_starter_map(), joined("ann"))
  for (topic, number) in [(limits, 10), (related_rates, 20), (chain_rule, 37)] {
    start_on(lead, topic, number)
  }

  report(ann, limits, shaky: [factoring], on_day: -200, times: 3)
  report(ann, limits, shaky: [fractions, factoring], on_day: -200, times: 2)
  report(ann, limits, shaky: [fractions, rational], on_day: -200)
  report(ann, limits, on_day: -200)
  report(ann, chain_rule, shaky: [composition], on_day: -200, times: 4)
  report(ann, chain_rule, shaky: [fractions], on_day: -200, times: 2)
  report(ann, power_rule, shaky: [exponent_rules], on_day: -200, times: 9)
  (lead, ann)
}

// ## The small map

pub data SmallMap {
  fractions: SkillId = 1,
  factoring: SkillId = 2,
  exponents: SkillId = 3,
  rational: SkillId = 4,
  unit_circle: SkillId = 5,
  limits: SkillId = 6,
  chain_rule: SkillId = 7,
}

// Its ids, as in `small.limits`.
pub const small = SmallMap {}

// Signs the lead in, and has them make this map, in which two paths lead from Limits to Fractions.
//
//     Chain rule → Limits → Rational expressions → Factoring → Fractions
//                ↘ Exponents → Fractions         ↘ Fractions
//
// Nothing builds on Unit circle.
pub fn lead_with_small_map() -> TestClient {
  lead = signed_in("lead")
  new_skill(lead, "Fractions", :arithmetic)
  new_skill(lead, "Factoring", :algebra, builds_on: [small.fractions])
  new_skill(lead, "Exponents", :algebra, builds_on: [small.fractions])
  new_skill(lead, "Rational expressions", :algebra, builds_on: [small.factoring, small.fractions])
  new_skill(lead, "Unit circle", :trigonometry)
  new_skill(lead, "Limits", :calculus, builds_on: [small.rational])
  new_skill(lead, "Chain rule", :calculus, builds_on: [small.limits, small.exponents])
  lead
}

// Returns the lead and Ann, once Ann and Bo have reported these sessions.
pub fn with_reports() -> (TestClient, TestClient) {
  (lead, ann, bo) = (lead_with_small_map(), joined("ann"), joined("bo"))

  // Three paths lead to Fractions, which is this session's only root.
  all_shaky = [small.limits, small.rational, small.factoring, small.exponents, small.fractions]
  report(ann, small.chain_rule, shaky: all_shaky)

  // The solid skill doesn't hide Fractions.
  either_side = [small.rational, small.fractions]
  report(bo, small.limits, shaky: either_side, solid: [small.factoring], on_day: -6)
  report(ann, small.limits, shaky: [small.fractions], on_day: -7)

  // The roots are Factoring and Exponents.
  two_branches = [small.rational, small.factoring, small.exponents]
  report(bo, small.chain_rule, shaky: two_branches, solid: [small.fractions], on_day: -27)
  report(ann, small.limits, shaky: [small.factoring], on_day: -28)
  report(bo, small.limits, solid: [small.fractions], on_day: -83)

  // This one is a day too old for the last 12 weeks.
  report(ann, small.limits, shaky: [small.unit_circle], on_day: -84)
  (lead, ann)
}

// ## The numbered map

// Its 26 calculus skills are named by their ids. With 1 to 13 as topics and the rest as roots, each
// column of the flows needs its shared bar.
pub fn lead_with_numbered_map() -> TestClient {
  lead = signed_in("lead")
  for id in 1..=26 { new_skill(lead, "{id}", :calculus) }
  lead
}

pub fn ids_named(names: [Text]) -> List<SkillId> {
  names.map(name => SkillId(name.to_int() else panic("it's a number")))
}
