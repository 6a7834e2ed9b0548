// Where the bars and the ribbons of the flow diagram go. Distances are in pixels from its top.
import ../../share/curriculum { SkillId }
import ../../share/totals { Overview }

// A bar stands for one skill, or at the bottom of a long column, for all the rest.
pub data Bar { skills: List<SkillId>, top: F64, height: F64 }

pub fn Bar.skill(self) -> SkillId? {
  if @skills is [id] { id } else { none }
}

// `topic` and `root` are the positions of the bars that it joins.
pub data Ribbon { topic: Int, root: Int, count: Int, topic_top: F64, root_top: F64, height: F64 }

pub data Flows { topics: List<Bar>, roots: List<Bar>, ribbons: List<Ribbon>, height: F64 }

// The two columns of bars.
pub table Side | label: Str | shared_words: Str {
  topics       | "Topics"   | "with this root"
  roots        | "Roots"    | "on this topic"
}

pub fn Flows.bars(self, side: Side) -> [Bar] {
  if side is :topics { @topics } else { @roots }
}

// The bar at one end of a ribbon.
pub fn Flows.bar_of(self, ribbon: Ribbon, side: Side) -> read Bar {
  if side is :topics { @topics[ribbon.topic] } else { @roots[ribbon.root] }
}

const max_bars = 11

// All the ribbons together, unless that would make one session too thick.
const ribbons_height = 360.0
const thickest_session = 28.0
const label_height = 34.0
const least_gap = 8.0

pub fn lay_out(overview: Overview) -> Flows {
  topic_groups = grouped(overview.topics.filter(it => it.with_gap > 0).map(it => it.topic))
  root_groups = grouped(overview.ranking.map(it => it.skill))
  counts =
    topic_groups.map(topics => root_groups.map(roots => count_between(overview, topics, roots)))

  total = counts.sum(row => row.sum())
  per_session = min(thickest_session, ribbons_height / F64(max(1, total)))
  topic_heights = counts.map(row => F64(row.sum()) * per_session)
  root_heights =
    List.filled_by(root_groups.size, root => F64(counts.sum(row => row[root])) * per_session)

  height = max(room_for(topic_heights), room_for(root_heights))
  topics = stack(topic_groups, topic_heights, height)
  roots = stack(root_groups, root_heights, height)
  Flows { ribbons: join(topics, roots, counts, per_session), topics, roots, height }
}

fn grouped(skills: [SkillId]) -> List<List<SkillId>> {
  alone = if skills.size <= max_bars { skills.size } else { max_bars - 1 }
  var groups: List<List<SkillId>> = skills[..alone].map(skill => [skill])
  if alone < skills.size { groups.push(skills[alone..]) }
  groups
}

fn count_between(overview: Overview, topics: [SkillId], roots: [SkillId]) -> Int {
  overview.topics
    .filter(tally => topics.has(tally.topic))
    .sum(tally => tally.roots.filter(flow => roots.has(flow.skill)).sum(flow => flow.sessions))
}

// A thin bar still needs room for its label.
fn room_for(heights: [F64]) -> F64 { heights.sum(height => max(height, label_height) + least_gap) }

// Spreads a column's bars over the diagram's height.
fn stack(groups: [List<SkillId>], heights: [F64], whole: F64) -> List<Bar> {
  gap = least_gap + (whole - room_for(heights)) / F64(max(1, groups.size))
  var bars = List<Bar>(), top = 0.0
  for i, height in heights {
    room = max(height, label_height) + gap
    bars.push(Bar { skills: groups[i], top: top + (room - height) / 2.0, height })
    top += room
  }

  bars
}

// A bar's ribbons are in the order of their other ends, so they don't cross each other.
fn join(topics: [Bar], roots: [Bar], counts: [List<Int>], per_session: F64) -> List<Ribbon> {
  var ribbons = List<Ribbon>(), root_tops = roots.map(bar => bar.top)
  for topic, row in counts {
    var topic_top = topics[topic].top
    for root, count in row {
      if count == 0 { continue }
      height = F64(count) * per_session
      ribbons.push(Ribbon { topic, root, count, topic_top, root_top: root_tops[root], height })
      topic_top += height
      root_tops[root] += height
    }
  }

  ribbons
}

// The ribbon's outline as an SVG path, in a picture that's 100 wide.
pub fn Ribbon.outline(self) -> Text {
  (left, right) = (@topic_top.to_fixed(1), @root_top.to_fixed(1))
  (left_end, right_end) = ((@topic_top + @height).to_fixed(1), (@root_top + @height).to_fixed(1))
  "M0 {left} C50 {left} 50 {right} 100 {right} V{right_end} C50 {right_end} 50 {left_end} 0 {left_end} Z"
}
