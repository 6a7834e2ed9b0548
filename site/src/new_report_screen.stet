// Where a tutor reports a session.
import editing { Draft }
import locale
import router
import time
import widgets/toasts
import ../../share/session { Session }
import ../../src/reports
import ../../src/skills
import ./layout { Shell }
import ./report_form { ReportFields, report_form_id }
import ./skill_parts { EmptyMap, is_topic }

fn local_today() -> time.Date { locale.local_date(Clock.now()) else time.date(Clock.now()) }

view NewReportScreen() at "/report" in Shell {
  live all_skills = await Server.skills.list()
  var today = local_today()
  var draft = Draft<Session>.blank().preset((edit new) => {
    new.day.set(@today)
    new.marks.set(Map())
  })

  // The screen may be left open for days. Once a report is begun, its draft ignores a new preset.
  task follow_clock {
    loop {
      await sleep(1m)
      @today = local_today()
    }
  }

  // No timer runs while a device is asleep.
  task follow_waking {
    loop {
      await Window.wait_for(["visibilitychange", "focus"])
      @today = local_today()
    }
  }

  <title>"Report a session"</title>
  <header>
    <hgroup>
      <h1>"Report a session"</h1>
      <p>"It takes a minute, and the student is never named."</p>
    </hgroup>
  </header>
  if @all_skills.is_empty() {
    <EmptyMap/>
  } else if not @all_skills.any(is_topic) {
    <p class="empty">"The map has no calculus topics to report on yet."</p>
  } else {
    <form
      id={report_form_id}
      edits={edit @draft}
      key={1}
      on.submit={
        _ = await Server.reports.file(form)
        form.reset()
        toasts.show("Your report is filed. Thank you.", kind: :success)
        router.push("/reports")
      }
    >
      <ReportFields draft={edit @draft} all_skills={@all_skills}>
        <button class="primary">"File report"</button>
      </ReportFields>
    </form>
  }
}
