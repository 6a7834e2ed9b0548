// When each topic starts and each refresher is, and what that should do for the sessions to come.
import ../../src/account
import ../../src/plan
import ../../src/skills
import ./layout { Shell }
import ./plan_calendar { PlanCalendar }
import ./plan_forecast { Forecast }
import ./plan_forms { Choosing, DayDialog }
import ./plan_suggestions { Suggestions }
import ./skill_parts { EmptyMap, SkillPicker, is_topic }

view PlanScreen() at "/plan" in Shell {
  live planned = await Server.plan.whole()
  live all_skills = await Server.skills.list()
  live is_lead = await Server.account.is_lead()
  var choosing: Choosing? = none

  <title>"Plan"</title>
  <header>
    <hgroup>
      <h1>"The plan"</h1>
      <p>"A refresher is in time for a topic if it's 1 to 28 days before the topic starts."</p>
      if not @all_skills.is_empty() {
        <p class="controls"><a href="#calendar">"Go to the calendar"</a></p>
      }
    </hgroup>
    if @is_lead and not @all_skills.is_empty() {
      <div class="row filters controls">
        <SkillPicker
          label="Set a topic's start"
          choices={@all_skills.filter(is_topic)}
          on.pick={@choosing = :set_start(value)}
        />
        <SkillPicker
          label="Add a refresher"
          choices={@all_skills.filter(skill => not skill.is_retired)}
          on.pick={@choosing = :add_refresher(value)}
        />
      </div>
    }
  </header>
  if @all_skills.is_empty() {
    <EmptyMap/>
  } else {
    <section class="stack">
      <hgroup>
        <h2>"Forecast"</h2>
        <p>"From every report on the topics that start after today, however old."</p>
      </hgroup>
      <Forecast planned={@planned} all_skills={@all_skills}/>
    </section>
    if not @planned.topics.is_empty() {
      <section class="stack">
        <hgroup>
          <h2>"Suggestions"</h2>
          <p>"For each root that sessions lack, the day that's in time for the most of them."</p>
        </hgroup>
        if @planned.suggestions.is_empty() {
          <p class="muted">"There's nothing to suggest."</p>
        } else {
          <Suggestions
            suggestions={@planned.suggestions}
            all_skills={@all_skills}
            is_lead={@is_lead}
          />
        }
      </section>
    }
    <section class="stack" id="calendar">
      <hgroup>
        <h2>"Calendar"</h2>
        <p>
          "A refresher's sessions have its skill as a root, and a coming topic that it's in time for."
        </p>
      </hgroup>
      <PlanCalendar
        planned={@planned}
        all_skills={@all_skills}
        is_lead={@is_lead}
        on.move={@choosing = :move(value)}
      />
    </section>
  }
  if @is_lead and @choosing is some(choosing) {
    <DayDialog
      choosing={choosing}
      planned={@planned}
      all_skills={@all_skills}
      on.close={@choosing = none}
    />
  }
}
