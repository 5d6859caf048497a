// The owner's list of accounts. For anyone else the query is refused, and they get the error page.
import avatar { Avatar }
import widgets/toasts
import ../../src/people { Invitee, Person }
import ../../src/roles { Role }
import ./layout { Field }
import ./shell { Shell }

table role_label(role: Role) -> Str {
  :front_desk => "Front desk"
  :owner      => "Owner"
}

// Whose invitations were withdrawn. The server forgets them, so this outlasts the screen.
var withdrawn: List<Invitee> = []

fn note_withdrawn(invitees: [Invitee]) {
  @withdrawn.retain(earlier => not invitees.any(it => it.email == earlier.email))
  @withdrawn.extend(invitees)
}

view PeopleScreen() at "/people" in Shell {
  live everyone = await Server.people.list()

  <title>"Team"</title>
  <header><hgroup><h1>"Team"</h1><p>"Only the people you invite can sign in."</p></hgroup></header>
  if not @withdrawn.is_empty() { <WithdrawnNotice/> }
  <div class="with-side">
    <ul class="list">
      for person in @everyone { <PersonRow person={person}/> }
    </ul>
    <InviteForm/>
  </div>
}

// It takes the focus, since the button that was pressed may be far down the page.
view WithdrawnNotice() {
  <div class="alert warning withdrawn" role="alert" tabindex="-1" autofocus>
    <div>
      <p>
        "These invitations were withdrawn, since an owner was disabled or made front desk. Send again any that you still want."
      </p>
      <ul>
        for invitee in @withdrawn {
          <li>"{invitee.name} · {role_label(invitee.role)} · {invitee.email}"</li>
        }
      </ul>
    </div>
    <button class="ghost small end" on.click={@withdrawn = []}>"Dismiss"</button>
  </div>
}

view InviteForm() {
  <form
    class="card"
    on.submit={
      await Server.people.invite(form)
      form.reset()
      toasts.show("The invitation is on its way.", kind: :success)
    }
  >
    <h2>"Invite someone"</h2>
    <Field label="Their name" name="name" required autocomplete="off"/>
    <Field label="Their email" name="email" type="email" required autocomplete="off"/>
    <label>
      "Their role"
      <select name="role">
        for role in Role.all { <option value={role}>{role_label(role)}</option> }
      </select>
    </label>
    <p class="muted">"An owner can demote or disable any other owner, including you."</p>
    <button class="primary">"Invite"</button>
  </form>
}

view PersonRow(person: Person) {
  <li tabindex="-1">
    <Avatar name={person.name}/>
    <div>{person.name} <small>"{role_label(person.role)} · {person.email}"</small></div>
    if person.is_invited { <span class="badge">"Invited"</span> }
    if person.is_disabled { <span class="badge warning">"Disabled"</span> }
    if person.may_change { <AccountButtons person={person}/> }
  </li>
}

view AccountButtons(person: Person) {
  for role in Role.all if role != person.role {
    label = role_label(role).lower_ascii()
    <button
      class="ghost small"
      aria-label="Make {person.email} {label}"
      on.click={note_withdrawn(await Server.people.set_role(person.id, role))}
    >
      "Make {label}"
    </button>
  }

  verb = if person.is_disabled { "Enable" } else { "Disable" }

  <button
    class="ghost small"
    aria-label="{verb} {person.email}"
    on.click={note_withdrawn(await Server.people.set_disabled(person.id, not person.is_disabled))}
  >
    {verb}
  </button>
  if person.is_invited {
    <button
      class="ghost small"
      aria-label="Withdraw the invitation to {person.email}"
      on.click={await Server.people.withdraw(person.id)}
    >
      "Withdraw"
    </button>
  }
}
