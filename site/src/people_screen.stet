// The list of accounts. For a tester the query is refused, and they get the error page.
import avatar { Avatar }
import ../../src/account
import ../../src/people { Person }
import ../../src/roles { Role }
import ./layout { Field, Shell }

view PeopleScreen() at "/people" in Shell {
  live everyone = await Server.people.list()
  live me = await Server.account.me()
  live is_lead = @me.role is :lead

  <title>"People"</title>
  <hgroup>
    <h1>"People"</h1>
    <p>"Testers report their hours, engineers announce fixes, and leads set the threshold."</p>
  </hgroup>
  <ul class="list">
    for person in @everyone { <PersonRow person={person} is_lead={@is_lead}/> }
  </ul>
  <h2>"Invite someone"</h2>
  <form
    class="card short-form"
    on.submit={
      await Server.people.invite(form)
      form.reset()
    }
  >
    <Field label="Their name" name="name" required autocomplete="off"/>
    <Field label="Their email" name="email" type="email" required autocomplete="off"/>
    <label>
      "Their role"
      <select name="role">
        for role in Role.all.filter(it => @is_lead or it is :tester) key role {
          <option value={role}>{role.name}</option>
        }
      </select>
    </label>
    if @is_lead {
      <p class="muted">"A lead can demote or disable any other lead, including you."</p>
    }
    <button class="primary">"Invite"</button>
  </form>
}

view PersonRow(person: Person, is_lead: Bool) {
  <li tabindex="-1">
    <Avatar name={person.name}/>
    <div>
      "{person.name} "
      <span class="badge" class.primary={person.role is not :tester}>{person.role.name}</span>
      if person.is_invited { " " <span class="badge warning">"invited"</span> }
      if person.is_disabled { " " <span class="badge danger">"disabled"</span> }
      <small>{person.email}</small>
    </div>
    if person.may_change {
      for role in Role.all.filter(it => is_lead and it != person.role) key role {
        <button
          class="ghost small"
          aria-label="Make {person.email} {role.name}"
          on.click={await Server.people.set_role(person.id, role)}
        >
          "Make {role.name}"
        </button>
      }
      verb = if person.is_disabled { "Enable" } else { "Disable" }
      <button
        class="ghost small"
        aria-label="{verb} {person.email}"
        on.click={await Server.people.set_disabled(person.id, not person.is_disabled)}
      >
        {verb}
      </button>
      if person.is_invited {
        <button
          class="ghost small"
          aria-label="Delete {person.email}"
          on.click={await Server.people.withdraw(person.id)}
        >
          "Delete"
        </button>
      }
    }
  </li>
}
