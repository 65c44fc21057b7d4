// The teachers' list of accounts. For anyone else the query is refused, and they get the error
// page.
import ../../src/account
import ../../src/people { EndedInvitation, Person }
import ../../src/roles { Role }
import ./layout { Field, Shell }
import ./names { NameAndAddress }

view PeopleScreen() at "/people" in Shell {
  live everyone = await Server.people.list()
  live is_admin = await Server.account.is_admin()
  var ended: List<EndedInvitation> = []
  live not_sent_again = @ended.filter(it => {
    not @everyone.any(person => person.email.equals_no_case_ascii(it.email))
  })

  fn add_ended(more: [EndedInvitation]) {
    @ended.retain(earlier => not more.any(it => it.email.equals_no_case_ascii(earlier.email)))
    @ended.extend(more)
  }

  <title>"People"</title>
  <h1>"People"</h1>
  <ul class="list">
    for person in @everyone {
      <PersonRow person={person} is_admin={@is_admin} on.end_invitations={add_ended(value)}/>
    }
  </ul>
  if not @not_sent_again.is_empty() { <EndedNotice invitations={@not_sent_again}/> }
  <h2>"Invite someone"</h2>
  <form
    class="card short-form"
    on.submit={
      await Server.people.invite(form)
      form.reset()
    }
  >
    <Field label="Their name" name="name" required autocomplete="off"/>
    <Field label="Their email" name="email" type="email" required autocomplete="off"/>
    <label>
      "Their role"
      <select name="role">
        for role in Role.all.filter(it => @is_admin or it is :student) key role {
          <option value={role}>{role.name}</option>
        }
      </select>
    </label>
    if @is_admin {
      <p class="muted">"An admin can demote or disable any other admin, including you."</p>
    }
    <button class="primary">"Invite"</button>
  </form>
}

// It's beside the form for sending them again, and takes the focus since that may be out of view.
view EndedNotice(invitations: List<EndedInvitation>) {
  <div class="alert warning" role="alert" tabindex="-1" autofocus>
    <div>
      <p>
        "These invitations ended, since an admin was disabled or demoted. Send again any that you still want."
      </p>
      <ul>
        for it in invitations {
          <li><NameAndAddress name={it.name} email={it.email}/>", {it.role.name}"</li>
        }
      </ul>
    </div>
  </div>
}

view PersonRow(person: Person, is_admin: Bool, on.end_invitations: List<EndedInvitation>) {
  <li tabindex="-1">
    <div>
      <NameAndAddress name={person.name} email={person.email}/>
      <small>
        {person.role.name}
        if person.is_invited { ", invited" }
      </small>
    </div>
    if person.may_change {
      for role in Role.all.filter(it => is_admin and it != person.role) key role {
        <button
          aria-label="Make {person.email} {role.name}"
          on.click={
            ended = await Server.people.set_role(person.id, role)
            await on.end_invitations(ended)
          }
        >
          "Make {role.name}"
        </button>
      }
      verb = if person.is_disabled { "Enable" } else { "Disable" }
      <button
        aria-label="{verb} {person.email}"
        on.click={
          ended = await Server.people.set_disabled(person.id, not person.is_disabled)
          await on.end_invitations(ended)
        }
      >
        {verb}
      </button>
      if person.is_invited {
        <button
          aria-label="Delete {person.email}"
          on.click={await Server.people.withdraw(person.id)}
        >
          "Delete"
        </button>
      }
    }
  </li>
}
