// One session's roots, each with a way down to it from the topic.
import ../../share/curriculum { SkillId }
import ../../share/names { contained }
import ../../share/session { Mark, Tracer }
import ../../src/skills { Skill }
import ./skill_parts { prerequisites_of, with_ids }

pub view Trace(topic: SkillId, marks: Map<SkillId, Mark>, all_skills: [Skill]) {
  live tracer = Tracer(prerequisites_of(all_skills))
  live root_ids = @tracer.roots(marks)

  if @root_ids.is_empty() {
    <p class="muted">"Nothing is shaky, so this counts as a session with no gap beneath it."</p>
  }
  for root in all_skills if @root_ids.has(root.id) {
    chain = with_ids(all_skills, @tracer.map.shortest_chain(topic, root.id))

    <div class="trace strand-{root.details.strand.name}">
      <strong>{root.details.name}</strong>
      <small class="muted">
        if chain.is_empty() {
          "The map doesn't have this beneath the topic. It still counts."
        } else {
          {chain.map(skill => contained(skill.details.name)).join(" → ")}
        }
      </small>
    </div>
  }
}
