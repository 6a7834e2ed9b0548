import ../../share/totals { RankedRoot, RootCount, TopicTally }

type FewSkills = Int where 1 <= it <= 14

fn is_near(a: F64, b: F64) -> Bool { (a - b).abs() < 0.001 }

// Each pair is a session's topic and its one root.
fn overview_of(sessions: [(FewSkills, FewSkills)]) -> Overview {
  var overview = Overview {
    sessions: sessions.size,
    with_gap: sessions.size,
    topics: [],
    ranking: [],
  }

  for id in 1..=14 {
    on_topic = sessions.filter(it => it.0 == id)
    roots = List.filled_by(14, i => RootCount {
      skill: i + 1,
      sessions: on_topic.count(it => it.1 == i + 1),
    })

    overview.topics.push(TopicTally {
      topic: id,
      sessions: on_topic.size,
      with_gap: on_topic.size,
      roots,
    })

    helped = sessions.count(it => it.1 == id)
    if helped > 0 {
      overview.ranking.push(RankedRoot { skill: id, sessions: helped, reach: 0 })
    }
  }

  overview
}

test "a long column ends with one bar for the rest" {
  expect grouped(List.filled_by(11, i => SkillId(i + 1))).last() is some([11])
  expect grouped(List.filled_by(12, i => SkillId(i + 1))).last() is some([11, 12])
}

test "every session is drawn, each bar is filled by its ribbons, and no labels overlap" (
  sessions: List<(FewSkills, FewSkills)>,
) {
  flows = lay_out(overview_of(sessions))
  expect flows.ribbons.sum(ribbon => ribbon.count) == sessions.size

  for i, bar in flows.topics {
    expect_filled(
      bar,
      flows.ribbons.filter(it => it.topic == i).map(it => (it.topic_top, it.height)),
    )
  }

  for i, bar in flows.roots {
    expect_filled(bar, flows.ribbons.filter(it => it.root == i).map(it => (it.root_top, it.height)))
  }

  expect_apart(flows.topics, flows.height)
  expect_apart(flows.roots, flows.height)
}

// Each end is a top and a height.
fn expect_filled(bar: Bar, ends: [(F64, F64)]) {
  var next = bar.top
  for (top, height) in ends {
    expect is_near(top, next)
    next += height
  }

  expect is_near(next, bar.top + bar.height)
}

fn expect_apart(bars: [Bar], whole: F64) {
  var free_from = 0.0
  for bar in bars {
    (middle, half) = (bar.top + bar.height / 2.0, max(bar.height, label_height) / 2.0)
    expect middle - half >= free_from
    free_from = middle + half
  }

  expect free_from <= whole
}
