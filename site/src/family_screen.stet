// The storyteller's family, and the link by which others ask to join it.
import avatar { Avatar }
import browser
import widgets/dialog
import widgets/toasts
import ../../src/family { Person }
import ./confirmations { ask_to_stop }
import ./layout { Shell }

view FamilyScreen() at "/family" in Shell {
  live mine = await Server.family.mine()

  <title>"Your family"</title>
  <h1>"Your family"</h1>
  if not @mine.asking.is_empty() {
    <div class="card stack asking">
      <h2>"Asking to join"</h2>
      <p class="muted">"Anyone can type a name, so check that you know the email address."</p>
      <ul class="list">
        for person in @mine.asking {
          <PersonRow person={person}><LetIn person={person}/><TurnAway person={person}/></PersonRow>
        }
      </ul>
    </div>
  }
  if @mine.members.is_empty() {
    <p class="empty">"Nobody is in your family yet. Send them the link below."</p>
  } else {
    <ul class="card list members">
      for person in @mine.members {
        <PersonRow person={person}>
          <a
            class="button"
            href="/family/{person.id}"
            aria-label="Choose memories for {person.name}"
          >
            "Choose memories"
          </a>
          if not person.is_stopped { <StopQuestions person={person}/> }
          <Remove person={person}/>
        </PersonRow>
      }
    </ul>
  }
  <FamilyLink memoir_id={@mine.memoir_id}/>
  if not @mine.turned_away.is_empty() {
    <details>
      <summary>"People you've turned away or removed"</summary>
      <ul class="list">
        for person in @mine.turned_away {
          <PersonRow person={person}><LetIn person={person}/></PersonRow>
        }
      </ul>
    </details>
  }
}

// A stop outlasts a removal, so it shows in whichever list they're in.
view PersonRow(person: Person, children: view()) {
  <li class="person">
    <Avatar name={person.name}/>
    <div>
      <strong>{person.name}</strong><small>{person.email}</small>
      if person.is_stopped { <Stopped person={person}/> }
    </div>
    <span class="row">children()</span>
  </li>
}

// The address has a paragraph of its own, where nothing in a name can reorder it or pass for it.
fn address_to_check(person: Person) -> Text {
  "Anyone can type a name, so check their email address: {person.email}"
}

view LetIn(person: Person) {
  <button
    aria-label="Let in {person.name}"
    on.click={
      is_sure = await dialog.confirm(
        "Let {person.name} into your family?",
        detail: address_to_check(person),
        accept: "Let them in",
      )
      if is_sure { await Server.family.let_in(person.id) }
    }
  >
    "Let in"
  </button>
}

view TurnAway(person: Person) {
  <button
    class="ghost"
    aria-label="Turn away {person.name}"
    on.click={
      is_sure = await dialog.confirm(
        "Turn {person.name} away?",
        detail: address_to_check(person),
        accept: "Turn them away",
        is_destructive: true,
      )
      if is_sure { await Server.family.turn_away(person.id) }
    }
  >
    "Turn away"
  </button>
}

view Remove(person: Person) {
  <button
    class="ghost"
    aria-label="Remove {person.name}"
    on.click={
      is_sure = await dialog.confirm(
        "Remove {person.name} from your family?",
        detail: "They'll lose their book and their waiting questions. If you let them in again, you'll choose their memories afresh.",
        accept: "Remove them",
        is_destructive: true,
      )
      if is_sure { await Server.family.remove(person.id) }
    }
  >
    "Remove"
  </button>
}

view StopQuestions(person: Person) {
  <button
    class="ghost"
    aria-label="Stop questions from {person.name}"
    on.click={await ask_to_stop(person.id, person.name, person.email)}
  >
    "Stop questions"
  </button>
}

view Stopped(person: Person) {
  <p class="row stopped">
    <span class="badge warning">"Questions stopped"</span>
    <button
      class="small"
      aria-label="Allow questions from {person.name}"
      on.click={await Server.family.allow_questions(person.id)}
    >
      "Allow questions"
    </button>
  </p>
}

view FamilyLink(memoir_id: Str) {
  var origin = ""
  live link = "{@origin}/join/{memoir_id}"

  // Only the browser knows the name that this site goes by.
  task find_origin { @origin = browser.window.location.origin }

  <div class="card stack">
    <h2>"Invite your relatives"</h2>
    <p class="muted">
      "Send them this link, or have one of them pass it round. Nobody gets in until you say so."
    </p>
    <div class="row family-link">
      <input readonly aria-label="Your family's link" value={@link}/>
      <button
        on.click={
          if await Clipboard.write(@link) {
            toasts.show("The link has been copied.", kind: :success)
          } else {
            toasts.show("Your browser wouldn't copy it. Select the link, and copy it by hand.")
          }
        }
      >
        "Copy the link"
      </button>
    </div>
  </div>
}
