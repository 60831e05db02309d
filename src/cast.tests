// The people in the scenes, and the things that they often do.
import calls { Edit }
import server/scenarios { TestClient }
import ../share/months { Part }
import ../share/subjects { Subject }
import ./account { joined, joined_from }
import ./books
import ./family
import ./dates { Given, Relation, When }
import ./memoirs
import ./memories { Details }
import ./questions

// Scenes take place in 2027, so she's 85.
pub fn grandmother(name: Str) -> TestClient {
  client = joined(name)
  client.send(Server.memoirs.start(1942))
  client
}

pub fn memoir_of(author: TestClient) -> Text { author.send(Server.family.mine()).memoir_id }

// Returns someone who has that address, and has asked to join her family.
pub fn asking_from(email: Str, name: Str, author: TestClient) -> TestClient {
  client = joined_from(email, name)
  client.send(Server.family.ask_to_join(memoir_of(author)))
  client
}

// Returns someone whom she has let in, and their id.
pub fn relative_of(author: TestClient, name: Str) -> (TestClient, Text) {
  client = joined(name)
  client.send(Server.family.ask_to_join(memoir_of(author)))
  id = copy author.send(Server.family.mine()).asking[0].id
  author.send(Server.family.let_in(id))
  (client, id)
}

pub fn details(title: Str, when: When, readers: [Text] = []) -> Details {
  Details { title, text: "All about {title}.", when, readers }
}

// Returns the memory's id.
pub fn remember(author: TestClient, title: Str, when: When, readers: [Text] = []) -> Text {
  author.send(Server.memories.write(none, details(title, when, readers)))
}

pub fn years_after(years: Int, anchor_id: Str) -> When {
  :relative(Relation { years, direction: :after, anchor_id: Text(anchor_id) })
}

pub fn years_before(years: Int, anchor_id: Str) -> When {
  :relative(Relation { years, direction: :before, anchor_id: Text(anchor_id) })
}

// Lists each memory's date and title.
pub fn life_of(author: TestClient) -> List<Text> {
  author.send(Server.memories.choices()).anchors
    .map(it => "{months.label(it.year, it.part)} {it.title}")
}

pub fn titles_for(reader: TestClient, author: TestClient) -> List<Text> {
  reader.send(Server.books.read(memoir_of(author))).pages.map(page => page.title)
}

// Returns the question's id. The pause keeps questions in the order that a scene sends them.
pub fn send_question(asker: TestClient, author: TestClient, subject: Subject, text: Str) -> Text {
  scenarios.wait(1s)
  asker.send(Server.questions.ask(memoir_of(author), subject, text))
  copy asker.send(Server.questions.mine(memoir_of(author))).sent[0].id
}

pub fn answer(author: TestClient, question_id: Str, title: Str, readers: [Text] = []) -> Text {
  author.send(Server.memories.write(Text(question_id), details(title, :in_year(1960), readers)))
}

// Returns the call that would change a memory's date from what it is now.
pub fn redating(author: TestClient, id: Str, when: When) -> calls.ExportCall<Details> {
  correcting(author, id, Given { when })
}

// ## Dates that say more than a year

pub fn on(part: Part?, year: Int) -> Given { Given { when: :in_year(year), part } }

pub fn months_after(count: Int, anchor_id: Str) -> Given {
  Given { when: years_after(count, anchor_id), unit: :months }
}

pub fn months_before(count: Int, anchor_id: Str) -> Given {
  Given { when: years_before(count, anchor_id), unit: :months }
}

pub fn dated(details: Details, given: Given) -> Details {
  Details { ..details, when: given.when, unit: given.unit, part: given.part }
}

// Returns the memory's id.
pub fn recall(author: TestClient, title: Str, given: Given, readers: [Text] = []) -> Text {
  author.send(Server.memories.write(none, dated(details(title, given.when, readers), given)))
}

pub fn correcting(author: TestClient, id: Str, given: Given) -> calls.ExportCall<Details> {
  saved = author.send(Server.memories.open(id)).saved.details
  Server.memories.correct(id, Edit.of(saved, dated(saved, given)))
}
