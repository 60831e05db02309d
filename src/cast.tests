// The people in the scenes, and the things that they often do.
import calls { Edit }
import test_tabs { BrowserTab }
import server/scenarios { TestClient }
import ../share/months { Date, Part }
import ../share/subjects { Subject }
import ./account { joined }
import ./books
import ./family
import ./dates { Direction, Given, Relation, When }
import ./memoirs
import ./memories { Details }
import ./prompts
import ./questions

// Scenes take place in 2027, so she's 85.
pub fn grandmother(name: Str) -> TestClient {
  client = joined(name)
  client.send(Server.memoirs.start(1942))
  client
}

pub fn memoir_of(author: TestClient) -> Text { author.send(Server.family.mine()).memoir_id }

// Returns someone new who has asked to join her family.
pub fn asking_to_join(author: TestClient, name: Str, email: Str? = none) -> TestClient {
  client = joined(name, email)
  client.send(Server.family.ask_to_join(memoir_of(author)))
  client
}

// Returns someone whom she has let in, and their id.
pub fn relative_of(author: TestClient, name: Str) -> (TestClient, Text) {
  client = asking_to_join(author, name)
  id = copy author.send(Server.family.mine()).asking[0].id
  author.send(Server.family.let_in(id))
  (client, id)
}

// ## Dates, as she gives them

pub fn in_year(year: Int, part: Part? = none) -> Given { Given { when: :in_year(year), part } }

pub fn years_after(count: Int, anchor_id: Str, part: Part? = none) -> Given {
  Given { when: counted(count, :after, anchor_id), part }
}

pub fn years_before(count: Int, anchor_id: Str) -> Given {
  Given { when: counted(count, :before, anchor_id) }
}

pub fn months_after(count: Int, anchor_id: Str) -> Given {
  Given { when: counted(count, :after, anchor_id), unit: :months }
}

pub fn months_before(count: Int, anchor_id: Str) -> Given {
  Given { when: counted(count, :before, anchor_id), unit: :months }
}

fn counted(count: Int, direction: Direction, anchor_id: Str) -> When {
  :relative(Relation { years: count, direction, anchor_id: Text(anchor_id) })
}

// ## Memories

pub fn details(title: Str, date: Given, readers: [Text] = []) -> Details {
  Given { when, unit, part } = date
  Details { title, text: "All about {title}.", when, unit, part, readers }
}

// Returns the memory's id.
pub fn remember(author: TestClient, title: Str, date: Given, readers: [Text] = []) -> Text {
  author.send(Server.memories.write(none, details(title, date, readers)))
}

// Fills in the form for a new memory, apart from its readers.
pub fn fill_in(tab: BrowserTab, title: Str, year: Int) {
  tab.type("Your memory", "It was a long time ago.")
  tab.type("A title for it", title)
  tab.type("Year", "{year}")
}

// Returns the call that would change a memory's date from what it is now.
pub fn redating(author: TestClient, id: Str, date: Given) -> calls.ExportCall<Details> {
  saved = author.send(Server.memories.open(id)).saved.details
  Given { when, unit, part } = date
  Server.memories.correct(id, Edit.of(saved, Details { ..saved, when, unit, part }))
}

// Lists each memory's date and title.
pub fn life_of(author: TestClient) -> List<Text> {
  author.send(Server.memories.choices()).anchors
    .map(it => "{Date { year: it.year, part: it.part }.label()} {it.title}")
}

pub fn titles_for(reader: TestClient, author: TestClient) -> List<Text> {
  reader.send(Server.books.read(memoir_of(author))).pages.map(page => page.title)
}

// ## Questions

// Returns the question's id. The pause keeps questions in the order that a scene sends them.
pub fn send_question(asker: TestClient, author: TestClient, subject: Subject, text: Str) -> Text {
  scenarios.wait(1s)
  asker.send(Server.questions.ask(memoir_of(author), subject, text))
  copy asker.send(Server.questions.mine(memoir_of(author))).sent[0].id
}

pub fn answer(author: TestClient, question_id: Str, title: Str, readers: [Text] = []) -> Text {
  author.send(Server.memories.write(Text(question_id), details(title, in_year(1960), readers)))
}

// Gives the status of each of their questions, newest first.
pub fn statuses(asker: TestClient, author: TestClient) -> List<questions.Status> {
  asker.send(Server.questions.mine(memoir_of(author))).sent.map(sent => sent.status)
}

// Gives a question's words, or the years of an invitation.
pub fn prompt_for(author: TestClient) -> Text {
  match (author.send(Server.prompts.this_week()) else panic("she has a memoir")).prompt {
    :question(it) => "{it.asker}: {it.text}"
    :invitation(it) => "{it.decade.first_year} to {it.decade.last_year}"
  }
}
