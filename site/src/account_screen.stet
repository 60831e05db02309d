// A user's own settings.
import editing { Draft }
import widgets/toasts
import ../../share/years { Year }
import ../../src/account
import ../../src/memoirs
import ../../src/reminders
import ./layout { Field, Shell }

view AccountScreen() at "/account" in Shell {
  live name = await Server.account.my_name()
  live birth_year = await Server.memoirs.my_birth_year()
  live has_reminders = await Server.reminders.are_on()

  <title>"Settings"</title>
  <h1>"Settings"</h1>
  if @birth_year is some(birth_year) {
    <ReminderSwitch is_on={@has_reminders}/>
    <BirthYearForm birth_year={birth_year}/>
  }
  <NameForm name={@name}/>
  <PasswordForm/>
}

view ReminderSwitch(is_on: Bool) {
  // The switch shows what's being saved until the server replies.
  live is_shown_on = Server.reminders.switch.pending.last()?.args.is_on else is_on

  <div class="card stack">
    <h2>"Reminders"</h2>
    <label>
      <input
        type="checkbox"
        role="switch"
        checked={@is_shown_on}
        on.change={Server.reminders.switch(checked)}
      />
      "Email me a reminder each week"
    </label>
    <p class="muted">
      "One comes a week after your last memory. If four go unanswered, they pause until you write again."
    </p>
  </div>
}

view BirthYearForm(birth_year: Year) {
  var draft = Draft.of(birth_year)

  <form
    class="card"
    edits={edit @draft}
    key={1}
    on.submit={
      await Server.memoirs.correct_birth_year(form)
      toasts.show("The year has been saved.", kind: :success)
    }
  >
    <h2>"Your memoir"</h2>
    <Field label="The year you were born" class="year" inputmode="numeric" value={edit @draft}/>
    <p class="muted">"This decides where each chapter begins. No memory changes its year."</p>
    <footer><button>"Save the year"</button></footer>
  </form>
}

view NameForm(name: account.UserName) {
  var draft = Draft.of(name)

  <form
    class="card"
    edits={edit @draft}
    key={1}
    on.submit={
      await Server.account.rename(form)
      toasts.show("Your name has been saved.", kind: :success)
    }
  >
    <h2>"Your name"</h2>
    <Field label="What your family calls you" value={edit @draft} required/>
    <footer><button>"Save the name"</button></footer>
  </form>
}

view PasswordForm() {
  <form
    class="card"
    on.submit={
      await Server.account.change_password(form)
      form.reset()
      toasts.show("Your password has been changed.", kind: :success)
    }
  >
    <h2>"Your password"</h2>
    <Field
      label="Current password"
      name="old_password"
      type="password"
      required
      autocomplete="current-password"
    />
    <Field
      label="New password"
      name="new_password"
      type="password"
      required
      autocomplete="new-password"
    />
    <footer><button>"Change password"</button></footer>
  </form>
}
