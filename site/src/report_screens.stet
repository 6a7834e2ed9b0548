// One report, and the screen where its tutor corrects it.
import calls
import editing { Draft }
import icons { Icon }
import locale
import router
import widgets/dialog
import ../../share/names { contained }
import ../../share/session { Mark }
import ../../src/reports { Report }
import ../../src/skills
import ./layout { Shell }
import ./report_form { ReportFields, report_form_id }
import ./skill_parts { SkillLink, name_of }
import ./trace { Trace }

view ReportScreen(id: Text) at "/reports/{id}" in Shell {
  live opened = await Server.reports.one(id)
  live tutor_email = await Server.reports.tutor_email(id)
  live all_skills = await Server.skills.list()
  live held = @opened.report.session
  live topic = name_of(@all_skills, @held.topic)

  <title>"A session on {@topic}"</title>
  <header>
    <hgroup>
      <h1>"A session on {@topic}"</h1>
      <p>
        "{locale.date(@held.day)}, reported by {contained(@opened.tutor)}"
        // An address may have right-to-left letters too.
        if @tutor_email is some(email) { " " <bdi>"({email})"</bdi> }
      </p>
    </hgroup>
    <div class="row">
      <DeleteButton report={@opened.report}/>
      if @opened.may_correct {
        <a class="button" href="/reports/{id}/correct"><Icon name={icons.pencil}/>"Correct"</a>
      }
    </div>
  </header>
  <div class="columns">
    <section class="stack">
      <h2>"Roots"</h2>
      <Trace topic={@held.topic} marks={@held.marks} all_skills={@all_skills}/>
    </section>
    for mark in Mark.all {
      marked = @all_skills.filter(skill => @held.marks.get(skill.id) == mark)

      <section class="stack">
        <h2>{mark.label}</h2>
        if marked.is_empty() { <p class="muted">"Nothing was ticked as {mark.name}."</p> }
        <ul class="list marked-{mark.name}">
          for skill in marked { <li><div><SkillLink skill={skill}/></div></li> }
        </ul>
      </section>
    }
  </div>
}

view DeleteButton(report: Report) {
  live decision = calls.deciding_on(report)

  <button
    class="ghost"
    on.click={
      detail = "It will no longer count toward any total."
      if await dialog.confirm(
        "Delete this report?",
        detail,
        accept: "Delete it",
        is_destructive: true,
      ) {
        await Server.reports.delete(@decision.seen)
        router.replace("/reports")
      }
    }
  >
    "Delete"
  </button>
}

view CorrectionScreen(id: Text) at "/reports/{id}/correct" in Shell {
  live saved = await Server.reports.to_correct(id)
  live all_skills = await Server.skills.list()
  var draft = Draft.of(@saved)

  <title>"Correct a report"</title>
  <h1>"Correct a report"</h1>
  <form
    id={report_form_id}
    edits={edit @draft}
    key={id}
    on.submit={
      await Server.reports.correct(id, form)
      router.return_to("/reports/{id}")
    }
  >
    <ReportFields draft={edit @draft} saved={@saved} all_skills={@all_skills}>
      <button class="primary">"Save"</button>
      <button type="button" on.click={router.return_to("/reports/{id}")}>"Cancel"</button>
    </ReportFields>
  </form>
}
