// The one prompt that the storyteller sees, and the ways to move on from it.
import avatar { Avatar }
import icons { Icon }
import widgets/dialog
import widgets/menus
import widgets/toasts
import ../../share/decades
import ../../share/subjects { Subject }
import ../../src/invitations { Invitation }
import ../../src/prompts { WaitingQuestion, Week }
import ./confirmations { ask_to_close, ask_to_stop }
import ./decade_text { years_and_count }

pub view PromptCard(week: Week) {
  <div class="card stack prompt">
    match week.prompt {
      :question(asked) => {
        <QuestionHeading asked={asked}/>
        <QuestionButtons asked={asked} key={asked.id}/>
      }
      :invitation(invitation) => {
        <InvitationHeading invitation={invitation}/>
        <InvitationButtons invitation={invitation} has_question_next={week.has_question_next}/>
      }
    }
  </div>
}

pub view QuestionHeading(asked: WaitingQuestion) {
  <p class="row asker">
    <Avatar name={asked.asker}/>
    <span>
      <strong>{asked.asker}</strong> " would like to know"
      <small class="address">{asked.asker_email}</small>
    </span>
    <span class="badge end">{asked.subject.label}</span>
  </p>
  <h1 class="question">{asked.text}</h1>
}

pub view InvitationHeading(invitation: Invitation) {
  live decade = invitation.decade

  <p class="row asker"><Icon name={icons.compass}/><span>{years_and_count(@decade)}</span></p>
  <h1 class="question">"Tell us about your {decades.name(@decade.number)}."</h1>
  if invitation.idea is some(idea) {
    <p class="lead idea">"One place to start: " <em>{idea.text}</em></p>
  }
}

view QuestionButtons(asked: WaitingQuestion) {
  fn put_off() {
    await Server.prompts.put_off(asked.id)
    toasts.show("That question will wait for at least a week.")
  }

  fn decline() {
    is_sure = await dialog.confirm(
      "Leave this question unanswered?",
      detail: "It won't come back. {asked.asker} will see only that it has been set aside.",
      accept: "Set it aside",
    )

    if is_sure { await Server.prompts.decline(asked.id) }
  }

  <footer class="row">
    <a class="button primary" href="/write/question/{asked.id}">
      <Icon name={icons.pen_line}/>"Write my answer"
    </a>
    <button on.click={await put_off()}>"Another week"</button>
    <RatherNot subject={asked.subject}>
      <menus.MenuItem on.click={await decline()}>"Don't ask me this question"</menus.MenuItem>
      <menus.MenuItem on.click={await ask_to_stop(asked.asker_id, asked.asker, asked.asker_email)}>
        "Stop this person's questions"
      </menus.MenuItem>
    </RatherNot>
  </footer>
}

view InvitationButtons(invitation: Invitation, has_question_next: Bool) {
  <footer class="row">
    <a class="button primary" href="/write/decade/{invitation.decade.number}">
      <Icon name={icons.pen_line}/>"Write about those years"
    </a>
    if has_question_next {
      <button on.click={await Server.prompts.skip_invitation()}>"A question instead"</button>
    }
    if invitation.idea is some(idea) { <RatherNot subject={idea.subject}/> }
  </footer>
}

view RatherNot(subject: Subject, children: view()) {
  <menus.Menu class="ghost end">
    view label() { "I'd rather not" <Icon name={icons.chevron_down}/> }
    children()
    <menus.MenuItem on.click={await ask_to_close(subject)}>
      "Close “{subject.label}” for good"
    </menus.MenuItem>
  </menus.Menu>
}
