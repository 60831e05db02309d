// Scenes get their users from `joined`, `signed_in` and `join_by_form`.
import test_tabs { BrowserTab, open_tab }
import server/scenarios {
  Checkpoint, TestClient, anonymous, as_user, becomes_true, checkpoint, last_as_reply,
}
import ./books
import ./cast { details, grandmother, in_year, memoir_of, relative_of, years_after }
import ./main { play }
import ./memories { Details }
import ./reset

// `Server.FILE.NAME(…)` makes the call that the page would. A client's `send` sends it and returns
// the result, or fails as it would on the page. `post_call` returns the whole reply.
pub fn joined(name: Str, email: Str? = none) -> TestClient {
  (address, since) = (email.map(it => Text(it)) else "{name}@example.com", checkpoint())
  anonymous().send(joining(name, address, none))
  reply = anonymous().post_call(joining(name, address, mailed_code(address, since)))
  as_user(email else name).with_login(reply)
}

fn joining(name: Str, address: Str, code: Text?) -> calls.ExportCall<()> {
  Server.account.join(name, address, "a-password", code)
}

// Returns the code in the newest mail to that address, which starts with that or with a link that
// ends in it.
pub fn mailed_code(address: Str, since: Checkpoint) -> Text {
  expect becomes_true(20s, () => not mails_to(address, since).is_empty())
  line = copy last_as_reply(mails_to(address, since)).body.lines()[0]
  Text(line.cut('#').1 else line)
}

// A code goes to the address in lower case, and a link to the address as it was typed. One that
// isn't ASCII may be mailed under another spelling, so any mail counts as its own.
fn mails_to(address: Str, since: Checkpoint) -> List<scenarios.OutgoingCall> {
  start = (if address.is_ascii() { "MAIL {address}" } else { "MAIL " }).lower_ascii()
  since.outgoing_calls("MAIL ").filter(mail => mail.text.lower_ascii().starts_with(start))
}

pub fn signed_in(name: Str, password: Str = "a-password") -> TestClient {
  reply = anonymous().post_call(Server.account.sign_in("{name}@example.com", password))
  as_user(name).with_login(reply)
}

pub fn sign_out(client: TestClient) { expect client.post("/_calls/sign_out", "").status() == 204 }

// `visitor` asks for the link and follows it, which has to succeed. It ends all of `name`'s
// sessions.
pub fn reset_password(visitor: TestClient, name: Str, password: Str) {
  since = checkpoint()
  visitor.send(Server.reset.send_link("{name}@example.com"))
  visitor.send(Server.reset.set_password(mailed_code("{name}@example.com", since), password))
}

pub fn join_by_form(tab: BrowserTab, name: Str) {
  tab.click("Create an account")
  tab.type("Email", "{name}@example.com")
  tab.type("Name", name)
  tab.type("Password", "a-password")
  since = checkpoint()
  tab.click("Join")
  tab.type("Code", mailed_code("{name}@example.com", since))
  tab.click("Join")
}

pub fn sign_in_by_form(tab: BrowserTab, name: Str, password: Str) {
  tab.type("Email", "{name}@example.com")
  tab.type("Password", password)
  tab.click("Sign in")
}

test "signing in takes the right password, which its owner can change" with scenarios, test_tabs {
  play(() => {
    (_, tab) = (joined("ann"), open_tab("/"))
    sign_in_by_form(tab, "ann", "a-wrong-one")
    expect tab.is_visible("Those details don't match an account.")
    sign_in_by_form(tab, "ann", "a-password")
    tab.visit("/account")
    tab.type("Current password", "a-password")
    tab.type("New password", "another-password")
    tab.click("Change password")
    expect tab.is_visible("Your password has been changed.")
  })
}

test "nobody joins without the code that was mailed to their address" with scenarios {
  play(() => {
    since = checkpoint()
    anonymous().send(joining("ann", "ann@example.com", none))
    code = mailed_code("ann@example.com", since)
    expect anonymous()
      .post_call(joining("bo", "bo@example.com", code))
      .contains("That code is wrong")
    expect anonymous().send(Server.account.sign_in("bo@example.com", "a-password")) fails _
  })
}

test "nothing that's done to an account changes a memory, its readers or its date" with scenarios {
  play(() => {
    rose = grandmother("Rose")
    (lena, lena_id) = relative_of(rose, "Lena")
    memoir_id = memoir_of(rose)
    farm = Details { ..details("The farm", in_year(1950), [lena_id]), text: "  Cows. " }
    farm_id = rose.send(Server.memories.write(none, farm))
    move = Details { ..details("The move", years_after(2, farm_id)), text: " Boxes.  " }
    move_id = rose.send(Server.memories.write(none, move))

    // Looking takes a sign-in, so each step also compares the stored rows before anyone does that.
    stored = saved_memories()
    expect stored.size == 3
    var passwords: List<Text> = ["a-password", "a-password"]
    for at, name in ["Rose", "Lena"] {
      for step in AccountStep.all {
        passwords[at] = take_step(step, name, passwords[at])
        expect saved_memories() == stored

        (hers, lenas) = (signed_in("Rose", passwords[0]), signed_in("Lena", passwords[1]))
        opened = [farm_id, move_id].map(id => hers.send(Server.memories.open(id)))
        expect opened.map(it => (it.saved.details, it.year)) == [(farm, 1950), (move, 1952)]
        expect lenas.send(Server.books.read(memoir_id)).pages
            .map(it => (it.title, it.text, it.year))
          == [("The farm", "  Cows. ", 1950)]
      }
    }

    expect lena.send(Server.books.read(memoir_id)) fails e and e.kind is :signed_out
  })
}

fn saved_memories() -> List<scenarios.StoredRow> {
  scenarios.stored_rows("memories") + scenarios.stored_rows("timelines")
}

pub type AccountStep = sign_out | sign_in | change_password | reset_password | have_someone_join

// Takes a step that has to succeed, and returns the password that they have after it.
pub fn take_step(step: AccountStep, name: Str, password: Str) -> Text {
  client = signed_in(name, password)
  next: Text = "{password}!"
  match step {
    :sign_out => sign_out(client)
    :sign_in => _ = client.send(Server.account.my_name())
    :change_password => client.send(Server.account.change_password(password, next))
    :reset_password => {
      scenarios.move_clock(11m)  // Someone is sent at most one link every ten minutes.
      reset_password(anonymous(), name, next)
    }
    :have_someone_join => _ = joined("Sam-{scenarios.now()}").send(Server.account.my_name())
  }

  if step is :change_password | :reset_password { next } else { password }
}
