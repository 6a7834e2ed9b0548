// The "Filed by" choice on the first screen.
import test_tabs
import server/scenarios { TestClient, anonymous }
import ../share/curriculum { SkillId }
import ../share/period { Period }
import ../share/totals { Overview }
import ./main { play }
import ./namesakes { renamed }
import ./people
import ./refreshers { report }
import ./starter_skills {
  chain_rule, composition, factoring, fractions, lead_with_starter_map, limits, power_rule,
  rational,
}
import ./state { UserName }
import ./gaps

with scenarios, test_tabs

data Tutor { client: TestClient, id: Text }
data Team { lead: TestClient, a: Tutor, b: Tutor, c: Tutor }

fn tutor(name: UserName) -> Tutor {
  (client, id) = renamed(name.lower_ascii(), name)
  Tutor { client, id }
}

// A and B have six reports each, and C has none. B joins and files first, but is listed second.
fn team() -> Team {
  (lead, b, a, c) = (lead_with_starter_map(), tutor("B"), tutor("A"), tutor("C"))
  report(b.client, 4, limits, -3, shaky: [fractions, rational])
  report(a.client, 3, limits, -3, shaky: [factoring])
  report(a.client, 1, chain_rule, -3, shaky: [fractions, power_rule])
  report(a.client, 2, chain_rule, -40, shaky: [composition])
  report(b.client, 1, limits, -3, shaky: [fractions, factoring])
  report(b.client, 1, chain_rule, -3)
  Team { lead, a, b, c }
}

// The sessions with a gap, all the sessions, and each refresher's.
type Summary = (Int, Int, List<(SkillId, Int)>)

fn summary_of(user: TestClient, period: Period, topic: SkillId?, id: Text) -> Summary {
  sent = user.send(Server.gaps.of_person(period, topic, id)) else panic("someone is chosen")
  summary(sent.overview)
}

fn summary(sent: Overview) -> Summary {
  (sent.with_gap, sent.sessions, sent.ranking.map(it => (it.skill, it.sessions)))
}

test "the server counts just one person's reports, within the topic and the period" {
  play(() => {
    Team { lead, a, b, c } = team()
    expect summary(lead.send(Server.gaps.overview(:term, none)))
      == (11, 12, [(fractions, 6), (factoring, 4), (composition, 2)])
    expect summary_of(lead, :term, none, b.id) == (5, 6, [(fractions, 5), (factoring, 1)])
    expect summary_of(lead, :ever, none, c.id) == (0, 0, [])
    for user in [lead, a.client] {
      expect summary_of(user, :term, none, a.id)
        == (6, 6, [(factoring, 3), (composition, 2), (fractions, 1)])
      expect summary_of(user, :month, chain_rule, a.id) == (1, 1, [(fractions, 1)])
    }
  })
}

const refusal = "Only a lead can see the gaps in someone else's sessions."

test "a tutor can't choose anyone else, and the refusal doesn't say who has reports" {
  play(() => {
    Team { lead, a, b, c } = team()
    for id in [b.id, c.id, people.id_of(lead, "lead"), "nobody"] {
      expect a.client.send(Server.gaps.of_person(:ever, none, id)) fails e
        and e.kind is :forbidden
        and e.message == refusal
    }

    expect anonymous().send(Server.gaps.of_person(:ever, none, a.id)) fails e
      and e.kind is :signed_out
  })
}
