// Where a storyteller's link leads.
import ../../src/family
import ./layout { Shell }

view JoinScreen(memoir_id: Text) at "/join/{memoir_id}" in Shell {
  live invitation = await Server.family.invitation(memoir_id)
  live name = @invitation.storyteller

  <title>"Join {@name}'s family"</title>
  <div class="card stack prompt">
    <h1>"{@name}'s memoir"</h1>
    match @invitation.progress {
      :not_asked => {
        <p class="lead">
          "Once you're let in, you can send questions and read the memories that are chosen for you. {@name} will see your name and your email address."
        </p>
        <footer class="row">
          <button class="primary" on.click={await Server.family.ask_to_join(memoir_id)}>
            "Ask to join the family"
          </button>
        </footer>
      }
      :asked => <p class="lead" role="status">"You've asked to join. Now it's up to {@name}."</p>
      :let_in => {
        <p class="lead" role="status">"You're in the family."</p>
        <footer class="row">
          <a class="button primary" href="/books/{memoir_id}">"Open your book"</a>
        </footer>
      }
      :turned_away => <p class="lead" role="status">
        "You aren't in this family's circle of readers. If that's a mistake, have a word with {@name}."
      </p>
      :own_memoir => {
        <p class="lead">
          "This is your own link. Send it to your relatives, and they can ask to join here."
        </p>
      }
    }
  </div>
}
