// The lead's forms for a skill.
import editing { Draft }
import router
import ../../share/curriculum { Details, Strand }
import ../../src/skills { Skill }
import ./layout { Field, FormDialog }

const form_id = "skill"

pub view NewSkillDialog(on.close) {
  var draft = Draft<Details>.blank()

  <FormDialog title="New skill" form_id={form_id} on.close={on.close()}>
    <form
      id={form_id}
      edits={edit @draft}
      key={1}
      on.submit={
        id = await Server.skills.add(form)
        router.push("/skills/{id}")
      }
    >
      <SkillFields details={edit @draft}/>
      <footer>
        <button type="button" on.click={on.close()}>"Cancel"</button>
        <button class="primary">"Add skill"</button>
      </footer>
    </form>
  </FormDialog>
}

pub view EditSkillDialog(skill: Skill, on.close) {
  var draft = Draft.of(skill.details)

  <FormDialog title="Edit skill" form_id={form_id} on.close={on.close()}>
    <form
      id={form_id}
      edits={edit @draft}
      key={skill.id}
      on.submit={
        await Server.skills.update(skill.id, form)
        await on.close()
      }
    >
      <SkillFields details={edit @draft}/>
      <footer>
        <button type="button" on.click={on.close()}>"Cancel"</button>
        <button class="primary">"Save"</button>
      </footer>
    </form>
  </FormDialog>
}

view SkillFields(edit details: Draft<Details>) {
  <Field label="Name" value={edit @details.name} required autofocus autocomplete="off"/>
  <label>
    "Strand"
    <select value={edit @details.strand} required>
      <option value="">"Choose one"</option>
      for strand in Strand.all { <option value={strand.name}>{strand.label}</option> }
    </select>
  </label>
  <Field
    label="Quick check"
    value={edit @details.quick_check}
    placeholder="A question that shows a tutor whether it's shaky"
    autocomplete="off"
  />
  <label>
    "Refresher lesson"
    <textarea value={edit @details.lesson} placeholder="What a refresher should cover"></textarea>
  </label>
}
