// The lead's forms for a skill.
import editing { Draft }
import form_state
import router
import widgets/dialog
import ../../share/curriculum { Details, Strand }
import ../../src/skills { Skill }
import ./layout { AskBeforeLeaving, Field }

const form_id = "skill"

pub view NewSkillDialog(on.close) {
  var draft = Draft<Details>.blank()

  <SkillDialog title="New skill" on.close={on.close()}>
    <form
      id={form_id}
      edits={edit @draft}
      key={1}
      on.submit={
        id = await Server.skills.add(form)
        router.push("/skills/{id}")
      }
    >
      <SkillFields details={edit @draft}/>
      <footer>
        <button type="button" on.click={on.close()}>"Cancel"</button>
        <button class="primary">"Add skill"</button>
      </footer>
    </form>
  </SkillDialog>
}

pub view EditSkillDialog(skill: Skill, on.close) {
  var draft = Draft.of(skill.details)

  <SkillDialog title="Edit skill" on.close={on.close()}>
    <form
      id={form_id}
      edits={edit @draft}
      key={skill.id}
      on.submit={
        await Server.skills.update(skill.id, form)
        await on.close()
      }
    >
      <SkillFields details={edit @draft}/>
      <footer>
        <button type="button" on.click={on.close()}>"Cancel"</button>
        <button class="primary">"Save"</button>
      </footer>
    </form>
  </SkillDialog>
}

// Escape or a click outside may be a slip, so this asks before it drops what was written.
view SkillDialog(title: Str, on.close, children: view()) {
  action close() {
    skip if running

    if not form_state.is_dirty(form_id)
        or await dialog.confirm(
          "Discard your changes?",
          accept: "Discard",
          decline: "Keep editing",
        ) {
      await on.close()
    }
  }

  <AskBeforeLeaving form_id={form_id}/>
  <dialog.Dialog aria-label={title} on.close={close()}>
    <h2>{title}</h2>
    children()
  </dialog.Dialog>
}

view SkillFields(edit details: Draft<Details>) {
  <Field label="Name" value={edit @details.name} required autofocus autocomplete="off"/>
  <label>
    "Strand"
    <select value={edit @details.strand} required>
      <option value="">"Choose one"</option>
      for strand in Strand.all { <option value={strand.name}>{strand.label}</option> }
    </select>
  </label>
  <Field
    label="Quick check"
    value={edit @details.quick_check}
    placeholder="A question that shows a tutor whether it's shaky"
    autocomplete="off"
  />
  <label>
    "Refresher lesson"
    <textarea value={edit @details.lesson} placeholder="What a refresher should cover"></textarea>
  </label>
}
