// The "Filed by" choice on the first screen.
import test_tabs
import server/scenarios { TestClient, anonymous }
import ../share/curriculum { SkillId }
import ../share/period { Period }
import ../share/totals { Overview }
import ./main { play }
import ./namesakes { renamed }
import ./people
import ./refreshers { report }
import ./starter_skills {
  chain_rule, composition, factoring, fractions, lead_with_starter_map, limits, power_rule,
  rational,
}
import ./state { UserName }
import ./gaps
import ./account

with scenarios, test_tabs

data Tutor { client: TestClient, id: Text }
data Team { lead: TestClient, a: Tutor, b: Tutor, c: Tutor }

fn tutor(name: UserName) -> Tutor {
  (client, id) = renamed(name.lower_ascii(), name)
  Tutor { client, id }
}

// A and B have six reports each, and C has none. B joins and files first, but is listed second.
fn team() -> Team {
  (lead, b, a, c) = (lead_with_starter_map(), tutor("B"), tutor("A"), tutor("C"))
  report(b.client, 4, limits, -3, shaky: [fractions, rational])
  report(a.client, 3, limits, -3, shaky: [factoring])
  report(a.client, 1, chain_rule, -3, shaky: [fractions, power_rule])
  report(a.client, 2, chain_rule, -40, shaky: [composition])
  report(b.client, 1, limits, -3, shaky: [fractions, factoring])
  report(b.client, 1, chain_rule, -3)
  Team { lead, a, b, c }
}

// The sessions with a gap, all the sessions, and each refresher's.
type Summary = (Int, Int, List<(SkillId, Int)>)

fn summary_of(user: TestClient, period: Period, topic: SkillId?, id: Text) -> Summary {
  sent = user.send(Server.gaps.of_person(period, topic, id)) else panic("someone is chosen")
  summary(sent.overview)
}

fn summary(sent: Overview) -> Summary {
  (sent.with_gap, sent.sessions, sent.ranking.map(it => (it.skill, it.sessions)))
}

test "the server counts just one person's reports, within the topic and the period" {
  play(() => {
    Team { lead, a, b, c } = team()
    expect summary(lead.send(Server.gaps.overview(:term, none)))
      == (11, 12, [(fractions, 6), (factoring, 4), (composition, 2)])
    expect summary_of(lead, :term, none, b.id) == (5, 6, [(fractions, 5), (factoring, 1)])
    expect summary_of(lead, :ever, none, c.id) == (0, 0, [])
    for user in [lead, a.client] {
      expect summary_of(user, :term, none, a.id)
        == (6, 6, [(factoring, 3), (composition, 2), (fractions, 1)])
      expect summary_of(user, :month, chain_rule, a.id) == (1, 1, [(fractions, 1)])
    }
  })
}

const refusal = "Only a lead can see the gaps in someone else's sessions."

test "a tutor can't choose anyone else, and the refusal doesn't say who has reports" {
  play(() => {
    Team { lead, a, b, c } = team()
    for id in [b.id, c.id, people.id_of(lead, "lead"), "nobody"] {
      expect a.client.send(Server.gaps.of_person(:ever, none, id)) fails e
        and e.kind is :forbidden
        and e.message == refusal
      expect a.client.send(Server.filers.list(id)) fails e
        and e.kind is :forbidden
        and e.message == refusal
    }

    expect anonymous().send(Server.gaps.of_person(:ever, none, a.id)) fails e
      and e.kind is :signed_out
  })
}

fn offered(user: TestClient, chosen: Text? = none) -> List<Text> {
  user.send(Server.filers.list(chosen)).map(filer => "{filer.name} {filer.email}")
}

test "a lead is offered each person who has a report, and a tutor only themselves" {
  play(() => {
    Team { lead, a, b, c } = team()
    expect offered(lead) == ["A a@example.com", "B b@example.com"]
    expect offered(lead, a.id) == offered(lead)
    expect offered(lead, c.id) == ["A a@example.com", "B b@example.com", "C c@example.com"]
    expect lead.send(Server.filers.list("nobody")) fails e and e.kind is :not_found

    expect offered(b.client) == ["B b@example.com"]
    expect offered(c.client).is_empty() and offered(c.client, c.id) == ["C c@example.com"]
    expect anonymous().send(Server.filers.list(none)) fails e and e.kind is :signed_out

    report(c.client, 1, limits, -366)
    expect offered(lead) == ["A a@example.com", "B b@example.com", "C c@example.com"]
  })
}

test "the people go by name, whatever its case, and then by address" {
  play(() => {
    lead = lead_with_starter_map()
    people: List<(Text, UserName)> = [
      ("t10", "Sam"), ("a", "Zoe"), ("t2", "sam"), ("t1", "Sam"), ("t01", "Sam"), ("z", "ann"),
    ]
    for (address, name) in people { report(renamed(address, name).0, 1, limits, 0) }
    expect lead.send(Server.filers.list(none)).map(filer => Text(filer.email.cut('@').0))
      == ["z", "t01", "t1", "t2", "t10", "a"]
  })
}
