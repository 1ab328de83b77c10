// The coordinators' list of accounts. For anyone else the query is refused, and they get the error
// page.
import messages
import /share/legible { shown }
import ../../src/account
import ../../src/people { Person }
import ../../src/roles { Role }
import ./layout { Field, Layout }

view PeopleScreen() at "/people" in Layout {
  live everyone = await Server.people.list()
  live is_admin = await Server.account.is_admin()

  <title>{say(:title)}</title>
  <h1>{say(:title)}</h1>
  <ul class="list">
    for person in @everyone { <PersonRow person={person} is_admin={@is_admin}/> }
  </ul>
  <h2>{say(:invite_title)}</h2>
  <form
    class="card"
    on.submit={
      _ = await Server.people.invite(form)
      form.reset()
    }
  >
    <Field label={say(:their_name)} name="name" required autocomplete="off"/>
    <Field label={say(:their_email)} name="email" type="email" required autocomplete="off"/>
    <label>
      {say(:their_role)}
      <select name="role">
        for role in Role.all.filter(it => @is_admin or it is :delegate) key role {
          <option value={role}>{role_name(role)}</option>
        }
      </select>
    </label>
    if @is_admin {
      <p class="muted">{say(:admin_warning)}</p>
    }
    <button class="primary">{say(:invite)}</button>
  </form>
}

view PersonRow(person: Person, is_admin: Bool) {
  <li tabindex="-1">
    <div>
      "{shown(person.name)} ({person.email})"
      <small>
        {role_name(person.role)}
        if person.is_invited { ", {say(:invited)}" }
      </small>
    </div>
    if person.may_change {
      for role in Role.all.filter(it => is_admin and it != person.role) key role {
        <button
          class="ghost small"
          aria-label={say(:make_person(person.email, role_name(role)))}
          on.click={await Server.people.set_role(person.id, role)}
        >
          {say(:make(role_name(role)))}
        </button>
      }
      verb = say(if person.is_disabled { :enable } else { :disable })
      <button
        class="ghost small"
        aria-label="{verb} {person.email}"
        on.click={await Server.people.set_disabled(person.id, not person.is_disabled)}
      >
        {verb}
      </button>
      if person.is_invited {
        <button
          class="ghost small"
          aria-label="{say(:delete)} {person.email}"
          on.click={await Server.people.withdraw(person.id)}
        >
          {say(:delete)}
        </button>
      }
    }
  </li>
}

fn role_name(role: Role) -> Text {
  say(match role {
    :delegate => :delegate
    :coordinator => :coordinator
    :admin => :admin
  })
}

table Say                              | text: Literal? {
  title                                | `People`
  invite_title                         | `Invite someone`
  their_name                           | `Their name`
  their_email                          | `Their email`
  their_role                           | `Their role`
  admin_warning                        | `An admin can demote or disable any other admin, including you.`
  invite                               | `Invite`
  delete                               | `Delete`
  enable                               | `Enable`
  disable                              | `Disable`
  make(role: Text)                     | `Make {role}`
  make_person(email: Text, role: Text) | `Make {email} {role}`
  invited                              | `invited`
  delegate                             | `delegate`
  coordinator                          | `coordinator`
  admin                                | `admin`
}

Say is translated
