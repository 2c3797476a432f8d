// The leads' list of accounts. For anyone else the query is refused, and they get the error page.
import avatar { Avatar }
import widgets/toasts
import ../../src/people { Person }
import ../../src/roles { Role }
import ./layout { Field, Shell }
import ./moving_rows

const team_roles = [Role.student, Role.conservator, Role.lead]

type Change = make(Role) | set_disabled(Bool) | delete

fn save(person: Person, change: Change) {
  match change {
    :make(role) => await Server.people.set_role(person.id, role)
    :set_disabled(is_disabled) => await Server.people.set_disabled(person.id, is_disabled)
    :delete => await Server.people.withdraw(person.id)
  }
}

view PeopleScreen() at "/people" in Shell {
  live everyone = await Server.people.list()
  live newcomers = @everyone.filter(is_newcomer)
  live guard = moving_rows.guard(() => :people(@everyone))

  <title>"People"</title>
  <header>
    <hgroup>
      <h1>"People"</h1>
      <p>"Students and conservators report trial fits. Leads also register sherds and rule."</p>
    </hgroup>
  </header>
  <div class="columns">
    <div class="stack wide">
      if not @newcomers.is_empty() {
        <h2>"Waiting to be let in"</h2>
        <ul class="list newcomers">
          for person in @newcomers {
            <PersonRow person={person} guard={@guard}/>
          }
        </ul>
      }
      <h2>"The team"</h2>
      <ul class="list">
        for person in @everyone if not is_newcomer(person) {
          <PersonRow person={person} guard={@guard}/>
        }
      </ul>
    </div>
    <div><InvitationForm on.save={@guard.take_as_read()}/></div>
  </div>
}

fn is_newcomer(person: Person) -> Bool { person.role is :waiting and not person.is_disabled }

view InvitationForm(on.save) {
  <form
    class="card"
    on.submit={
      await Server.people.invite(form)
      await on.save()
      form.reset()
      toasts.show("The invitation is on its way.", kind: :success)
    }
  >
    <h2>"Invite someone"</h2>
    <Field label="Their name" name="name" required autocomplete="off"/>
    <Field label="Their email" name="email" type="email" required autocomplete="off"/>
    <label>
      "Their role"
      <select name="role">
        for role in team_roles { <option value={role}>{role.name}</option> }
      </select>
    </label>
    <p class="muted">"A lead can demote or disable any other lead, including you."</p>
    <button class="primary">"Invite"</button>
  </form>
}

view PersonRow(person: Person, guard: moving_rows.guard) {
  <li tabindex="-1" class="person" on.pointermove={guard.point_at(:person(person))}>
    <Avatar name={person.name}/>
    <div>
      {person.name}
      <small>
        "{person.email} · {person.role.name}"
        if person.is_invited { ", invited" }
        if person.is_disabled { ", disabled" }
      </small>
    </div>
    if person.may_change {
      <PersonButtons
        person={person}
        on.save={await guard.press(:person(person), () => await save(person, value))}
      />
    }
  </li>
}

view PersonButtons(person: Person, on.save: Change) {
  live switch_verb = if person.is_disabled { "Enable" } else { "Disable" }

  <span class="row">
    for role in team_roles if role != person.role {
      <button
        class="small"
        class.ghost={not is_newcomer(person)}
        aria-label="Make {person.email} {role.name}"
        on.click={await on.save(:make(role))}
      >
        "Make {role.name}"
      </button>
    }
    <button
      class="small ghost"
      aria-label="{@switch_verb} {person.email}"
      on.click={await on.save(:set_disabled(not person.is_disabled))}
    >
      {@switch_verb}
    </button>
    if person.is_invited {
      <button
        class="small ghost"
        aria-label="Delete {person.email}"
        on.click={await on.save(:delete)}
      >
        "Delete"
      </button>
    }
  </span>
}
