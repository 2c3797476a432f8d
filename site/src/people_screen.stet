// The leads' list of accounts. For anyone else the query is refused, and they get the error page.
import avatar { Avatar }
import widgets/toasts
import ../../src/people { Person }
import ../../src/roles { Role }
import ./layout { Field, Shell }

const team_roles = [Role.student, Role.conservator, Role.lead]

view PeopleScreen() at "/people" in Shell {
  live everyone = await Server.people.list()
  live newcomers = @everyone.filter(is_newcomer)

  <title>"People"</title>
  <header>
    <hgroup>
      <h1>"People"</h1>
      <p>"Students and conservators report trial fits. Leads also register sherds and rule."</p>
    </hgroup>
  </header>
  <div class="columns">
    <div class="stack wide">
      if not @newcomers.is_empty() {
        <h2>"Waiting to be let in"</h2>
        <ul class="list newcomers">
          for person in @newcomers { <PersonRow person={person}/> }
        </ul>
      }
      <h2>"The team"</h2>
      <ul class="list">
        for person in @everyone if not is_newcomer(person) { <PersonRow person={person}/> }
      </ul>
    </div>
    <div><InvitationForm/></div>
  </div>
}

fn is_newcomer(person: Person) -> Bool { person.role is :waiting and not person.is_disabled }

view InvitationForm() {
  <form
    class="card"
    on.submit={
      await Server.people.invite(form)
      form.reset()
      toasts.show("The invitation is on its way.", kind: :success)
    }
  >
    <h2>"Invite someone"</h2>
    <Field label="Their name" name="name" required autocomplete="off"/>
    <Field label="Their email" name="email" type="email" required autocomplete="off"/>
    <label>
      "Their role"
      <select name="role">
        for role in team_roles { <option value={role}>{role.name}</option> }
      </select>
    </label>
    <p class="muted">"A lead can demote or disable any other lead, including you."</p>
    <button class="primary">"Invite"</button>
  </form>
}

view PersonRow(person: Person) {
  <li tabindex="-1" class="person">
    <Avatar name={person.name}/>
    <div>
      {person.name}
      <small>
        "{person.email} · {person.role.name}"
        if person.is_invited { ", invited" }
        if person.is_disabled { ", disabled" }
      </small>
    </div>
    if person.may_change { <PersonButtons person={person}/> }
  </li>
}

view PersonButtons(person: Person) {
  live switch_verb = if person.is_disabled { "Enable" } else { "Disable" }

  <span class="row">
    for role in team_roles if role != person.role {
      <button
        class="small"
        class.ghost={not is_newcomer(person)}
        aria-label="Make {person.email} {role.name}"
        on.click={await Server.people.set_role(person.id, role)}
      >
        "Make {role.name}"
      </button>
    }
    <button
      class="small ghost"
      aria-label="{@switch_verb} {person.email}"
      on.click={await Server.people.set_disabled(person.id, not person.is_disabled)}
    >
      {@switch_verb}
    </button>
    if person.is_invited {
      <button
        class="small ghost"
        aria-label="Delete {person.email}"
        on.click={await Server.people.withdraw(person.id)}
      >
        "Delete"
      </button>
    }
  </span>
}
