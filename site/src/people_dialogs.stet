// The forms that open over the list of people.
import editing { Draft }
import widgets/dialog
import widgets/toasts
import ../../src/people { Person }
import ../../src/roles { Role }
import ./layout { Field }

pub view Invitation(gives_roles: Bool, on.close) {
  <dialog.Dialog aria-label="Invite someone" on.close={on.close()}>
    <form
      on.submit={
        await Server.people.invite(form)
        toasts.show("The invitation is on its way.", kind: :success)
        await on.close()
      }
    >
      <hgroup>
        <h2>"Invite someone"</h2>
        <p>
          "They're emailed a link to choose a password. You can claim a customer's squares right away."
        </p>
      </hgroup>
      <Field label="Their name" name="name" required autocomplete="off"/>
      <Field label="Their email" name="email" type="email" required autocomplete="off"/>
      <label>
        "Their role"
        <select name="role">
          for role in Role.all.filter(it => gives_roles or it is :customer) key role {
            <option value={role}>{role.name}</option>
          }
        </select>
      </label>
      if gives_roles {
        <p class="muted">"A manager can demote or disable any other manager, including you."</p>
      }
      <footer>
        <button class="primary">"Invite"</button>
        <button type="button" on.click={on.close()}>"Cancel"</button>
      </footer>
    </form>
  </dialog.Dialog>
}

pub view Renaming(person: Person, on.close) {
  var draft = Draft.of(person.name)

  <dialog.Dialog aria-label="Rename" on.close={on.close()}>
    <form
      edits={edit @draft}
      key={person.id}
      on.submit={
        await Server.people.rename(person.id, form)
        await on.close()
      }
    >
      <h2>"Rename {person.email}"</h2>
      <Field label="Name on the board" value={edit @draft} required autocomplete="off"/>
      <footer>
        <button class="primary">"Save"</button>
        <button type="button" on.click={on.close()}>"Cancel"</button>
      </footer>
    </form>
  </dialog.Dialog>
}
