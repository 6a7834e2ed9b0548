// The lead's list of accounts. For anyone else the query is refused, and they get the error page.
import avatar { Avatar }
import widgets/toasts
import ../../share/names { contained }
import ../../src/people { Person }
import ../../src/roles { Role }
import ./layout { Field, Shell }

view PeopleScreen() at "/people" in Shell {
  live everyone = await Server.people.list()

  <title>"People"</title>
  <header>
    <hgroup>
      <h1>"People"</h1>
      <p>
        "Tutors join by invitation. If someone leaves, disable them, and their reports still count."
      </p>
    </hgroup>
  </header>
  <div class="columns">
    <section class="wide">
      <h2>"Tutors and leads"</h2>
      <ul class="list">
        for person in @everyone { <PersonRow person={person}/> }
      </ul>
    </section>
    <section>
      <h2>"Invite someone"</h2>
      <InvitationForm/>
    </section>
  </div>
}

view InvitationForm() {
  <form
    on.submit={
      await Server.people.invite(form)
      form.reset()
      toasts.show("Their invitation is on its way.", kind: :success)
    }
  >
    <Field label="Their name" name="name" required autocomplete="off"/>
    <Field label="Their email" name="email" type="email" required autocomplete="off"/>
    <label>
      "Their role"
      <select name="role">
        for role in Role.all key role { <option value={role}>{role.name}</option> }
      </select>
    </label>
    <p class="muted">"A lead can demote or disable any other lead, including you."</p>
    <button class="primary">"Invite"</button>
  </form>
}

view PersonRow(person: Person) {
  // The addresses that this person had invited. They stay in sight, to be invited again.
  var withdrawn = List<Text>()

  fn tell(addresses: List<Text>) {
    if not addresses.is_empty() { @withdrawn = addresses }
  }

  <li tabindex="-1">
    <Avatar name={person.name}/>
    <div>
      {contained(person.name)}
      if person.role is :lead { " " <span class="badge primary">"Lead"</span> }
      if person.is_invited { " " <span class="badge">"Invited"</span> }
      if person.is_disabled { " " <span class="badge warning">"Disabled"</span> }
      <small>{person.email}</small>
    </div>
    if person.may_change {
      for role in Role.all.filter(it => it != person.role) key role {
        <button
          class="ghost small"
          aria-label="Make {person.email} {role.name}"
          on.click={tell(await Server.people.set_role(person.id, role))}
        >
          "Make {role.name}"
        </button>
      }
      verb = if person.is_disabled { "Enable" } else { "Disable" }
      <button
        class="ghost small"
        aria-label="{verb} {person.email}"
        on.click={tell(await Server.people.set_disabled(person.id, not person.is_disabled))}
      >
        {verb}
      </button>
      if person.is_invited {
        <button
          class="ghost small"
          aria-label="Withdraw {person.email}"
          on.click={await Server.people.withdraw(person.id)}
        >
          "Withdraw"
        </button>
      }
    }
  </li>
  if not @withdrawn.is_empty() {
    subject = if @withdrawn.size == 1 { "This invitation was" } else { "These invitations were" }

    <li>
      <p class="alert warning" role="alert">"{subject} withdrawn: {@withdrawn.join(", ")}"</p>
    </li>
  }
}
