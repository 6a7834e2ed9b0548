// The lead's forms for a skill.
import editing { Draft }
import router
import widgets/dialog
import ../../share/curriculum { Details, Strand }
import ../../src/skills { Skill }
import ./layout { Field }

pub view NewSkillDialog(on.close) {
  var draft = Draft<Details>.blank()

  <dialog.Dialog aria-label="New skill" on.close={on.close()}>
    <h2>"New skill"</h2>
    <form
      edits={edit @draft}
      key={1}
      on.submit={
        id = await Server.skills.add(form)
        router.push("/skills/{id}")
      }
    >
      <SkillFields details={edit @draft}/>
      <footer>
        <button type="button" on.click={on.close()}>"Cancel"</button>
        <button class="primary">"Add skill"</button>
      </footer>
    </form>
  </dialog.Dialog>
}

pub view EditSkillDialog(skill: Skill, on.close) {
  var draft = Draft.of(skill.details)

  <dialog.Dialog aria-label="Edit skill" on.close={on.close()}>
    <h2>"Edit skill"</h2>
    <form
      edits={edit @draft}
      key={skill.id}
      on.submit={
        await Server.skills.update(skill.id, form)
        await on.close()
      }
    >
      <SkillFields details={edit @draft}/>
      <footer>
        <button type="button" on.click={on.close()}>"Cancel"</button>
        <button class="primary">"Save"</button>
      </footer>
    </form>
  </dialog.Dialog>
}

view SkillFields(edit details: Draft<Details>) {
  <Field label="Name" value={edit @details.name} required autofocus autocomplete="off"/>
  <label>
    "Strand"
    <select value={edit @details.strand} required>
      <option value="">"Choose one"</option>
      for strand in Strand.all { <option value={strand.name}>{strand.label}</option> }
    </select>
  </label>
  <Field
    label="Quick check"
    value={edit @details.quick_check}
    placeholder="A question that shows a tutor whether it's shaky"
    autocomplete="off"
  />
  <label>
    "Refresher lesson"
    <textarea value={edit @details.lesson} placeholder="What a refresher should cover"></textarea>
  </label>
}
