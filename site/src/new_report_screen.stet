// Where a tutor reports a session.
import editing { Draft }
import router
import widgets/toasts
import ../../share/session { Session }
import ../../src/reports
import ../../src/skills
import ./layout { Shell }
import ./report_form { ReportFields, report_form_id }
import ./skill_parts { EmptyMap, is_topic }
import ./today { current_day }

view NewReportScreen() at "/report" in Shell {
  live all_skills = await Server.skills.list()
  live today = current_day()

  // Once a report is begun, its draft ignores a new preset.
  var draft = Draft<Session>.blank().preset((edit new) => {
    new.day.set(@today.local)
    new.marks.set(Map())
  })

  <title>"Report a session"</title>
  <header>
    <hgroup>
      <h1>"Report a session"</h1>
      <p>"It takes a minute, and the student is never named."</p>
    </hgroup>
  </header>
  if @all_skills.is_empty() {
    <EmptyMap/>
  } else if not @all_skills.any(is_topic) {
    <p class="empty">"The map has no calculus topics to report on yet."</p>
  } else {
    <form
      id={report_form_id}
      edits={edit @draft}
      key={1}
      on.submit={
        _ = await Server.reports.file(form)
        form.reset()
        toasts.show("Your report is filed. Thank you.", kind: :success)
        router.push("/reports")
      }
    >
      <ReportFields draft={edit @draft} all_skills={@all_skills}>
        <button class="primary">"File report"</button>
      </ReportFields>
    </form>
  }
}
