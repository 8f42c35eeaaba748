// The managers' list of accounts. For anyone else the query is refused, and they get the error
// page.
import avatar { Avatar }
import icons { Icon }
import widgets/menus { Menu, MenuItem }
import ../../src/people { Person }
import ../../src/roles { Role }
import ./form_parts { Field }
import ./layout { Shell }

view PeopleScreen() at "/people" in Shell {
  live everyone = await Server.people.list()

  <title>"People"</title>
  <h1>"People"</h1>
  <div class="columns">
    <ul class="list wide">
      for person in @everyone { <PersonRow person={person}/> }
    </ul>
    <InviteForm/>
  </div>
}

view InviteForm() {
  <form
    class="card"
    on.submit={
      await Server.people.invite(form)
      form.reset()
    }
  >
    <h2>"Invite someone"</h2>
    <Field label="Their name" name="name" required autocomplete="off"/>
    <Field label="Their email" name="email" type="email" required autocomplete="off"/>
    <label>
      "Their role"
      <select name="role">
        for role in Role.all key role {
          <option value={role}>{role.name}</option>
        }
      </select>
    </label>
    <p class="muted">
      "Attendants order and count change. Clerks also keep the stock and pack bags. A manager can demote or disable any other manager, including you."
    </p>
    <button class="primary">"Invite"</button>
  </form>
}

view PersonRow(person: Person) {
  <li tabindex="-1">
    <Avatar name={person.name}/>
    <div>{person.name}<small>{person.email}</small></div>
    if person.is_invited { <span class="badge warning">"invited"</span> }
    if person.is_disabled { <span class="badge danger">"disabled"</span> }
    <span class="badge">{person.role.name}</span>
    if person.may_change { <PersonMenu person={person}/> }
  </li>
}

view PersonMenu(person: Person) {
  <Menu class="ghost icon" aria-label="Change {person.email}">
    view label() { <Icon name={icons.ellipsis_vertical}/> }
    for role in Role.all.filter(it => it != person.role) key role {
      <MenuItem on.click={Server.people.set_role(person.id, role)}>"Make {role.name}"</MenuItem>
    }
    <MenuItem on.click={Server.people.set_disabled(person.id, not person.is_disabled)}>
      if person.is_disabled { "Enable" } else { "Disable" }
    </MenuItem>
    if person.is_invited {
      <MenuItem on.click={Server.people.withdraw(person.id)}>"Withdraw the invitation"</MenuItem>
    }
  </Menu>
}
