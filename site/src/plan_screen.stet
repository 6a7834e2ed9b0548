// When each topic starts and each refresher is, and what that should do for the sessions to come.
import time
import ../../src/plan
import ../../src/skills
import ./layout { Shell }
import ./plan_calendar { PlanCalendar }
import ./skill_parts { EmptyMap }

view PlanScreen() at "/plan" in Shell {
  live planned = await Server.plan.whole()
  live all_skills = await Server.skills.list()

  // The plan changes at midnight, though nothing is saved then.
  task follow_the_date {
    loop {
      await sleep(1m)
      if time.date(Clock.now()) != @planned.today { Server.refresh() }
    }
  }

  <title>"Plan"</title>
  <header>
    <hgroup>
      <h1>"The plan"</h1>
      <p>"A refresher is in time for a topic if it's 1 to 28 days before the topic starts."</p>
    </hgroup>
  </header>
  if @all_skills.is_empty() {
    <EmptyMap/>
  } else {
    <section class="stack">
      <h2>"Calendar"</h2>
      <PlanCalendar planned={@planned} all_skills={@all_skills}/>
    </section>
  }
}
