// A user's own account.
import editing { Draft }
import widgets/toasts
import ../../src/account
import ../../src/profile { Profile }
import ./layout { Field, Shell }

view AccountScreen() at "/account" in Shell {
  live profile = await Server.profile.own()

  <title>"Your account"</title>
  <h1>"Your account"</h1>
  <div class="columns">
    <ProfileForm profile={@profile}/>
    <PasswordForm/>
  </div>
}

view ProfileForm(profile: Profile) {
  var draft = Draft.of(profile)

  <form
    class="card"
    edits={edit @draft}
    key={1}
    on.submit={
      await Server.profile.update(form)
      toasts.show("Your details have been saved.", kind: :success)
    }
  >
    <h2>"Your details"</h2>
    <Field label="Name on the board" value={edit @draft.name} required/>
    <Field label="Phone" type="tel" autocomplete="tel" value={edit @draft.phone}/>
    <p class="muted">
      "If you give a number, the counter can call you when you win. Only staff see it."
    </p>
    <label>
      <input type="checkbox" checked={edit @draft.wants_mail}/>
      "Email me my digits and my wins"
    </label>
    <p class="muted">"A link to reset your password comes either way."</p>
    <button class="primary">"Save"</button>
  </form>
}

view PasswordForm() {
  <form
    class="card"
    on.submit={
      await Server.account.change_password(form)
      form.reset()
      toasts.show("Your password has been changed.", kind: :success)
    }
  >
    <h2>"Your password"</h2>
    <Field
      label="Current password"
      name="old_password"
      type="password"
      required
      autocomplete="current-password"
    />
    <Field
      label="New password"
      name="new_password"
      type="password"
      required
      autocomplete="new-password"
    />
    <button>"Change password"</button>
  </form>
}
