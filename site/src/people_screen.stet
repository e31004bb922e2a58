// The admin's list of accounts. For anyone else the query is refused, and they get the error page.
import avatar { Avatar }
import icons
import widgets/menus
import ../../share/roles { Role }
import ../../src/people { Person }
import ./layout { Field, Heading, Shell }

view PeopleScreen() at "/people" in Shell {
  live everyone = await Server.people.list()

  <title>"People"</title>
  <Heading
    title="People"
    subtitle="Everyone here can see the whole plan. Their role says which part they edit."
  />
  <div class="columns">
    <ul class="list wide">
      for person in @everyone { <PersonRow person={person}/> }
    </ul>
    <InvitationForm/>
  </div>
}

view InvitationForm() {
  <form
    class="card"
    on.submit={
      await Server.people.invite(form)
      form.reset()
    }
  >
    <h2>"Invite someone"</h2>
    <Field label="Their name" name="name" required autocomplete="off"/>
    <Field label="Their email" name="email" type="email" required autocomplete="off"/>
    <label>
      "Their role"
      <select name="role">
        for role in Role.all { <option value={role}>{role.label}</option> }
      </select>
    </label>
    <p class="muted">
      "An admin edits none of the plan, and can demote or disable any other admin, including you."
    </p>
    <button class="primary">"Invite"</button>
  </form>
}

view PersonRow(person: Person) {
  <li tabindex="-1">
    <Avatar name={person.name}/>
    <div>{person.name}<small>{person.email}</small></div>
    if person.is_invited { <span class="badge">"Invited"</span> }
    if person.is_disabled { <span class="badge danger">"Disabled"</span> }
    if person.may_change {
      <PersonMenu person={person}/>
    } else {
      <span class="muted">{person.role.label}</span>
    }
  </li>
}

view PersonMenu(person: Person) {
  <menus.Menu aria-label="Change {person.email}">
    view label() {
      {person.role.label} <icons.Icon name={icons.chevron_down}/>
    }
    for role in Role.all {
      <menus.RadioItem
        checked={role == person.role}
        on.click={await Server.people.set_role(person.id, role)}
      >
        {role.label}
      </menus.RadioItem>
    }
    <hr/>
    <menus.MenuItem on.click={await Server.people.set_disabled(person.id, not person.is_disabled)}>
      if person.is_disabled { "Enable their account" } else { "Disable their account" }
    </menus.MenuItem>
    if person.is_invited {
      <menus.MenuItem on.click={await Server.people.withdraw(person.id)}>
        "Withdraw the invitation"
      </menus.MenuItem>
    }
  </menus.Menu>
}
