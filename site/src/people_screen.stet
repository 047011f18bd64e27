// The coordinators' list of accounts. For anyone else the query is refused.
import avatar { Avatar }
import icons { Icon }
import widgets/menus
import widgets/toasts
import ../../share/roles { Role }
import ../../src/people { Person }
import ./layout { Field, Shell }

view PeopleScreen() at "/people" in Shell {
  live everyone = await Server.people.list()

  <title>"People"</title>
  <main class="flow">
    <hgroup>
      <h1>"People"</h1>
      <p>
        "Everyone can write questions. An officer approves them, and a coordinator releases the form."
      </p>
    </hgroup>
    <div class="with-aside">
      <ul class="list people">
        for person in @everyone { <PersonRow person={person}/> }
      </ul>
      <aside><InviteForm/></aside>
    </div>
  </main>
}

view InviteForm() {
  <form
    class="card"
    on.submit={
      await Server.people.invite(form)
      form.reset()
      toasts.show("The invitation is on its way.", kind: :success)
    }
  >
    <h2>"Invite someone"</h2>
    <Field label="Their name" name="name" required autocomplete="off"/>
    <Field label="Their email" name="email" type="email" required autocomplete="off"/>
    <label>
      "Their role"
      <select name="role">
        for role in Role.all key role { <option value={role}>{role.title}</option> }
      </select>
    </label>
    <p class="muted">"A coordinator can demote or disable any other, including you."</p>
    <button class="primary">"Invite"</button>
  </form>
}

view PersonRow(person: Person) {
  <li tabindex="-1">
    <Avatar name={person.name}/>
    <div>{person.name}<small>"{person.role.title} · {person.email}"</small></div>
    if person.is_invited { <span class="badge">"Invited"</span> }
    if person.is_disabled { <span class="badge warning">"Disabled"</span> }
    if person.may_change {
      <menus.Menu class="ghost icon" aria-label="Change {person.email}">
        view label() { <Icon name={icons.ellipsis}/> }
        for role in Role.all key role {
          <menus.RadioItem
            checked={role == person.role}
            on.click={await Server.people.set_role(person.id, role)}
          >
            {role.title}
          </menus.RadioItem>
        }
        <hr/>
        <menus.MenuItem
          on.click={await Server.people.set_disabled(person.id, not person.is_disabled)}
        >
          if person.is_disabled { "Enable" } else { "Disable" }
        </menus.MenuItem>
        if person.is_invited {
          <menus.MenuItem on.click={await Server.people.withdraw(person.id)}>
            "Withdraw invitation"
          </menus.MenuItem>
        }
      </menus.Menu>
    }
  </li>
}
