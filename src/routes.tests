// Plays generated steps on the real server and on a plain model of its rules, and compares what
// each person is shown. The proofs are about calls that succeed, so this also checks which ones do.
import calls { Edit, Seen }
import time
import server/scenarios { TestClient, kill, move_clock, start, wait }
import ../share/months { Part }
import ../share/subjects { Subject }
import ./account { AccountStep, signed_in }
import ./cast { grandmother, memoir_of, relative_of, years_after, years_before }
import ./dates { When }
import ./main { play }
import ./memories { Details }

// With so few of each thing, steps often name the same one. A Slot wraps round the list it's for.
type Kin = lena | max
type Slot = Int where 0 <= it <= 4
type Gap = Int where -30 <= it <= 30
type Date = from_2000(Gap, Part?) | from_memory(Slot, Gap, Part?) | months_from(Slot, Gap)
data Form { date: Date, for_lena: Bool, for_max: Bool }

type Step =
  | write(Form)
  | answer(Slot, Form)
  | correct(Slot, Form)
  | delete(Slot)
  | swap(Slot, Slot?)  // With no second Slot, it's the next in her book.
  | tick(Slot, Kin, Bool)
  | catch_up(Kin)
  | remove(Kin)
  | let_in(Kin)
  | stop(Kin)
  | allow(Kin)
  | ask(Kin, is_on_war: Bool)
  | take_back(Kin, Slot)
  | rename(Kin)
  | use_account(Kin?, AccountStep)  // With no Kin, it's hers.
  | decline(Slot)
  | put_off(Slot)
  | close_war
  | pass_four_days
  | crash

type Steps = List<Step> where it.size <= 24

// ## The model

// A memory with no anchor is `distance` years after the year 0.
data Note {
  id: Text = "",
  number: Int,
  anchor: Text? = none,
  distance: Int,
  is_in_months: Bool = false,
  part: Part? = none,
  readers: List<Kin>,
  answers: Int? = none,
}

data Query {
  id: Text,
  asker: Kin,
  subject: Subject,
  as_sent: (Text, Text),  // The asker's name, and their words.
  is_settled: Bool = false,
  back_on: Int = 0,
}

data Model {
  notes: List<Note> = [],
  order: List<Text> = [],  // Her book, by id.
  queries: List<Query> = [],
  members: List<Kin> = [:lena, :max],
  stopped: List<Kin> = [],
  names: List<Text> = ["lena", "max"],  // by Kin
  is_war_closed: Bool = false,
  answers_in_a_row: Int = 0,
  day: Int = 0,
}

// Each has the spaces and empty lines that a careless edit would tidy away.
fn title(number: Int) -> Text { " Title  {number} " }
fn story(number: Int) -> Text { "\n\t e\u{301} {number}\r\n\n" }

const calendar: List<Part> = [
  :january, :february, :march, :april, :may, :june, :july, :august, :september, :october, :november,
  :december,
]

const year_runs: List<Part?> = [
  :early, :january, :february, :march, :april, :may, :june, :mid, :july, :august, :september,
  :october, :november, :december, :late, none,
]

// This is none if the chain of anchors goes round in a circle, or counts from a missing month.
fn Model.date(self, note: Note, links: Int = 0) -> (Int, Part?)? {
  anchor = note.anchor else return (note.distance, note.part)
  if links > @notes.size { return none }
  (year, part) = try @date(try @notes.first_where(other => other.id == anchor), links: links + 1)
  if not note.is_in_months { return (year + note.distance, note.part) }
  first = try time.Date.of(year, (try calendar.find(try part)) + 1, 1)
  counted = try first.plus_months(note.distance)
  (counted.year, calendar[counted.month - 1])
}

fn Model.date_of(self, id: Str) -> (Int, Part?)? {
  @date(try @notes.first_where(it => it.id == id))
}

fn Model.has_happened(self, year: Int, part: Part?) -> Bool {
  today = time.Date { year: 2027, month: 3, day: 1 }.plus_days(@day) else panic("that's soon")
  month = match part {
    none | some(:early) => 1
    some(:mid) => 5
    some(:late) => 9
    some(named) => (calendar.find(named) else panic("that's a month")) + 1
  }

  1800 <= year < 2027 or (year == 2027 and month <= today.month)
}

fn Model.is_sound(self) -> Bool {
  @notes.all(note => @date(note) is some((year, part)) and @has_happened(year, part))
    and @notes.all(note => note.readers.all(kin => @members.has(kin)))
}

// Those that are new or have moved go to the end, and a stable sort then takes each to its date.
fn Model.order_after(self, before: Model) -> List<Text> {
  ids = @notes.map(note => note.id)
  (@order.filter(id => ids.has(id)) + ids.filter(id => not @order.has(id)))
    .sorted_by(id => @date_of(id) != before.date_of(id))
    .sorted_by(id => {
      (year, part) = @date_of(id) else panic("the model is sound")
      (year, year_runs.find(part) else panic("that has every part"))
    })
}

fn Model.is_closed(self, subject: Subject) -> Bool { @is_war_closed and subject == :war }

fn Model.is_waiting(self, query: Query) -> Bool {
  not query.is_settled and not @is_closed(query.subject)
}

// A page's title, text and date, the title that it's dated from, and its question.
type Printed = (Text, Text, (Int, Part?), Text?, (Text, Text)?)

// Her own book has no `reader`.
fn Model.book(self, reader: Kin?) -> List<Printed> {
  notes = @notes.filter(note => Kin.all.all(kin => reader != kin or note.readers.has(kin)))
  notes
    .sorted_by(note => @order.find(note.id) else panic("her book has every memory"))
    .map(
      note => (
        title(note.number),
        story(note.number),
        @date(note) else panic("the model is sound"),
        notes.first_where(other => note.anchor == other.id).map(anchor => title(anchor.number)),
        if note.answers is some(at) and not @is_closed(@queries[at].subject) {
          some(@queries[at].as_sent)
        } else {
          none
        },
      )
    )
}

// Gives the first year of the book's thinnest decade, and how many memories that has. 2520 can be
// divided by any number of years up to ten.
fn Model.thinnest_decade(self, reader: Kin?) -> (Int, Int)? {
  years = @book(reader).map(page => page.2.0)
  List
    .filled_by(9, decade => 1942 + 10 * decade)
    .map(first => (first, Int(years.count(year => first <= year < first + 10))))
    .min_by(((first, count)) => count * 2520 / min(10, 2028 - first))
}

// ## Taking a step in both

// `passwords` has those that have been changed, by the name that each person joined with.
data Cast { rose: TestClient, kin: List<(TestClient, Text)>, passwords: Map<Text, Text> = Map() }

fn Cast.password(self, name: Str) -> Text { @passwords.get(name) else "a-password" }

fn Cast.sign_in_again(edit self) {
  @rose = signed_in("Rose", @password("Rose"))
  for kin in Kin.all { @kin[Int(kin)].0 = signed_in(kin.name, @password(kin.name)) }
}

fn Cast.client(self, kin: Kin) -> TestClient { @kin[Int(kin)].0 }
fn Cast.id(self, kin: Kin) -> Text { @kin[Int(kin)].1 }

fn filled_in(model: Model, form: Form, number: Int) -> Note {
  readers = Kin.all.filter(kin => if kin is :lena { form.for_lena } else { form.for_max })
  anchor = if form.date is :from_memory(slot, _, _) | :months_from(slot, _)
      and not model.notes.is_empty() {
    some(model.notes[slot % model.notes.size].id)
  } else {
    none
  }

  match form.date {
    :from_memory(_, gap, part) if anchor is not none => Note {
      number,
      anchor,
      distance: gap,
      part,
      readers,
    }
    :months_from(_, gap) if anchor is not none => Note {
      number,
      anchor,
      distance: gap,
      is_in_months: true,
      readers,
    }
    :from_2000(gap, part) | :from_memory(_, gap, part) => Note {
      number,
      distance: 2000 + gap,
      part,
      readers,
    }
    :months_from(_, gap) => Note { number, distance: 2000 + gap, readers }
  }
}

fn Cast.details(self, note: Note) -> Details {
  when: When = match note.anchor {
    none => :in_year(note.distance)
    some(id) if note.distance < 0 => years_before(-note.distance, id).when
    some(id) => years_after(note.distance, id).when
  }

  Details {
    title: title(note.number),
    text: story(note.number),
    when,
    unit: if note.is_in_months { :months } else { :years },
    part: note.part,
    readers: note.readers.map(kin => @id(kin)),
  }
}

// Sends the call, which has to succeed if it's allowed, and be refused with a reason if it isn't.
fn accepts<T: Owned>(client: TestClient, call: calls.ExportCall<T>, is_allowed: Bool) -> T? {
  result = client.send(call) catch refusal {
    expect not is_allowed and refusal.kind is :invalid | :not_found
    return none
  }

  expect is_allowed
  result
}

// Returns the model as it is after the step, as do the methods that it calls. `number` goes into
// the words that she writes.
fn Cast.take_step(edit self, model: Model, step: Step, number: Int) -> Model {
  var next = match step {
    :write(form) => @write(model, form, number)
    :answer(slot, form) => @write(model, form, number, query_at: slot % model.queries.size)
    :correct(_, _) | :delete(_) | :swap(_, _) | :tick(_, _, _) if model.notes.is_empty() => model
    :correct(slot, form) => @correct(model, slot % model.notes.size, form, number)
    :delete(slot) => @delete(model, slot % model.notes.size)
    :swap(slot, other) => @swap(model, slot, other)
    :tick(slot, kin, may_read) => @tick(model, slot % model.notes.size, kin, may_read)
    :catch_up(kin) => @catch_up(model, kin)
    :remove(kin) => @remove(model, kin)
    :let_in(kin) => @let_in(model, kin)
    :stop(kin) => @stop(model, kin)
    :allow(kin) => @allow(model, kin)
    :ask(kin, is_on_war) => @ask(model, kin, if is_on_war { :war } else { :food })
    :take_back(kin, slot) => @take_back(model, kin, slot % model.queries.size)
    :decline(slot) => @decline(model, slot % model.queries.size)
    :put_off(slot) => @put_off(model, slot % model.queries.size)
    :rename(kin) => @rename(model, kin, number)
    :use_account(kin, account_step) => {
      name = kin.map(it => Text(it.name)) else "Rose"
      @passwords[name] = account.take_step(account_step, name, @password(name))
      @sign_in_again()
      model
    }
    :close_war => {
      @rose.send(Server.memoirs.close_subject(:war))
      Model { ..model, is_war_closed: true }
    }
    :pass_four_days => {
      move_clock(96h)
      @sign_in_again()  // A sign-in lasts only thirty days.
      Model { ..model, day: model.day + 4 }
    }
    :crash => {
      kill()
      start([])
      model
    }
  }

  next.order = next.order_after(model)
  next
}

// ## Steps with her memories

// `query_at` is the position of the question that she's answering.
fn Cast.write(self, model: Model, form: Form, number: Int, query_at: Int? = none) -> Model {
  var next = Model { ..model, answers_in_a_row: 0 }, note = filled_in(model, form, number)
  if query_at is some(at) and model.is_waiting(model.queries[at]) {
    note.answers = at
    next.queries[at].is_settled = true
    next.answers_in_a_row = model.answers_in_a_row + 1
  }

  call = Server.memories.write(query_at.map(at => model.queries[at].id), @details(note))
  next.notes.push(note)
  next.notes[model.notes.size].id = accepts(@rose, call, next.is_sound()) else return model
  next
}

fn Cast.correct(self, model: Model, at: Int, form: Form, number: Int) -> Model {
  var next = copy model
  was = model.notes[at]
  next.notes[at] = Note { ..filled_in(model, form, number), id: was.id, answers: was.answers }
  ticks = @rose.send(Server.memories.open(was.id)).fresh_ticks
  change = Edit.of(@details(was), Details { ..@details(next.notes[at]), ticks })
  _ = accepts(@rose, Server.memories.correct(was.id, change), next.is_sound()) else return model
  next
}

fn Cast.delete(self, model: Model, at: Int) -> Model {
  var next = copy model
  gone = next.notes.remove(at)
  seen = Seen.of(memories.Saved { id: gone.id, details: @details(gone) })
  @rose.send(Server.memories.delete(seen))
  for edit note in next.notes {
    if note.anchor != gone.id { continue }
    (year, part) = model.date(note) else panic("the model is sound")
    note = Note { ..note, anchor: none, distance: year, is_in_months: false, part }
  }

  next
}

fn Cast.swap(self, model: Model, slot: Slot, other: Slot?) -> Model {
  (at, to) = (slot % model.order.size, (other.map(it => Int(it)) else slot + 1) % model.order.size)
  (first, second) = (model.order[at], model.order[to])
  is_allowed = to == at + 1 and model.date_of(first) == model.date_of(second)
  _ = accepts(@rose, Server.memories.swap(first, second), is_allowed) else return model
  var next = copy model
  next.order.swap(at, to)
  next
}

fn Cast.tick(self, model: Model, at: Int, kin: Kin, may_read: Bool) -> Model {
  var next = copy model
  was = model.notes[at]
  next.notes[at].readers =
    Kin.all.filter(it => if it == kin { may_read } else { was.readers.has(it) })
  _ = accepts(@rose, Server.sharing.choose(was.id, @id(kin), may_read), next.is_sound())
    else return model
  next
}

fn Cast.catch_up(self, model: Model, kin: Kin) -> Model {
  var next = copy model, missed = List<Text>()
  for edit note in next.notes {
    if note.readers.size != 1 or note.readers.has(kin) { continue }
    note.readers = [:lena, :max]
    missed.push(note.id)
  }

  _ = accepts(@rose, Server.sharing.catch_up(@id(kin), Seen.of(missed)), next.is_sound())
    else return model
  next
}

// ## Steps with her family

fn Model.settle_all_from(edit self, kin: Kin) {
  for edit query in @queries {
    if query.asker == kin { query.is_settled = true }
  }
}

fn Cast.remove(self, model: Model, kin: Kin) -> Model {
  @rose.send(Server.family.remove(@id(kin)))
  var next = Model { ..model, members: model.members.filter(it => it != kin) }
  for edit note in next.notes { note.readers.retain(it => it != kin) }
  next.settle_all_from(kin)
  next
}

fn Cast.let_in(self, model: Model, kin: Kin) -> Model {
  @rose.send(Server.family.let_in(@id(kin)))
  if model.members.has(kin) { model } else { Model { ..model, members: model.members + [kin] } }
}

fn Cast.stop(self, model: Model, kin: Kin) -> Model {
  @rose.send(Server.family.stop_questions(@id(kin)))
  var next = Model { ..model, stopped: model.stopped + [kin] }
  next.settle_all_from(kin)
  next
}

fn Cast.allow(self, model: Model, kin: Kin) -> Model {
  @rose.send(Server.family.allow_questions(@id(kin)))
  Model { ..model, stopped: model.stopped.filter(it => it != kin) }
}

fn Cast.rename(self, model: Model, kin: Kin, number: Int) -> Model {
  var next = copy model
  at = Int(kin)
  next.names[at] = "{kin.name} {number}"
  _ = @client(kin).send(Server.account.rename(Edit.of(model.names[at], next.names[at])))
  next
}

// ## Steps with questions

fn Cast.ask(self, model: Model, kin: Kin, subject: Subject) -> Model {
  waiting = model.queries.count(query => query.asker == kin and model.is_waiting(query))
  is_allowed = model.members.has(kin)
    and not model.stopped.has(kin)
    and not model.is_closed(subject)
    and waiting < 10
  (asker, memoir_id) = (@client(kin), memoir_of(@rose))
  wait(1s)
  text: Text = "Why {model.queries.size}?"
  _ = accepts(asker, Server.questions.ask(memoir_id, subject, text), is_allowed) else return model
  id = copy asker.send(Server.questions.mine(memoir_id)).sent[0].id
  query = Query { id, asker: kin, subject, as_sent: (model.names[Int(kin)], text) }
  Model { ..model, queries: model.queries + [query] }
}

fn Cast.take_back(self, model: Model, kin: Kin, at: Int) -> Model {
  query = model.queries[at]
  is_allowed = model.members.has(kin) and query.asker == kin and model.is_waiting(query)
  call = Server.questions.take_back(memoir_of(@rose), query.id)
  _ = accepts(@client(kin), call, is_allowed) else return model
  var next = copy model
  next.queries[at].is_settled = true
  next
}

fn Cast.decline(self, model: Model, at: Int) -> Model {
  query = model.queries[at]
  _ = accepts(@rose, Server.prompts.decline(query.id), model.is_waiting(query)) else return model
  var next = copy model
  next.queries[at].is_settled = true
  next
}

fn Cast.put_off(self, model: Model, at: Int) -> Model {
  query = model.queries[at]
  _ = accepts(@rose, Server.prompts.put_off(query.id), model.is_waiting(query)) else return model
  var next = copy model
  next.queries[at].back_on = model.day + 7
  next
}

// ## Comparing them

fn printed(page: books.Page) -> Printed {
  anchor = page.counted_from.map(phrase => Text((phrase.cut_text("“").1 else "").cut_text("”").0))
  (page.title, page.text, (page.year, page.part), anchor, page.asked.map(it => (it.asker, it.text)))
}

fn Cast.expect_books(self, model: Model) {
  own = @rose.send(Server.books.mine())
  expect own.pages.map(it => printed(it.page)) == model.book(none)
  expect @rose.send(Server.memories.choices()).anchors.map(it => it.id) == model.order
  for note in model.notes {
    page = own.pages.first_where(it => it.id == note.id) else panic("her book has every memory")
    expect page.readers.map(at => own.relatives[at])
      == note.readers.map(kin => model.names[Int(kin)])
  }

  for kin in Kin.all {
    reader = @client(kin)
    covers = reader.send(Server.books.shelf()).books
    book = accepts(reader, Server.books.read(memoir_of(@rose)), model.members.has(kin))
    expect covers.map(cover => cover.memory_count)
      == if book is some(it) { [it.pages.size] } else { [] }
    if book is some(it) { expect it.pages.map(printed) == model.book(kin) }
  }
}

fn Cast.expect_prompt(self, model: Model) {
  ready = model.queries.filter(query => model.is_waiting(query) and query.back_on <= model.day)
  is_invited = ready.is_empty() or model.answers_in_a_row >= 2
  match (@rose.send(Server.prompts.this_week()) else panic("she has a memoir")).prompt {
    :question(shown) => {
      expect not is_invited
      expect ready.first_where(query => query.id == shown.id)?.as_sent == (shown.asker, shown.text)
    }
    :invitation(shown) => {
      expect is_invited and model.thinnest_decade(none)?.0 == shown.decade.first_year
    }
  }
}

fn Cast.expect_hints(self, model: Model) {
  for kin in Kin.all {
    call = Server.hints.mine(memoir_of(@rose))
    hint = accepts(@client(kin), call, model.members.has(kin)) else continue
    expect hint.map(it => (it.decade.first_year, Int(it.decade.memory_count)))
      == if model.stopped.has(kin) { none } else { model.thinnest_decade(kin) }
  }
}

// She sees who is stopped, in or out of the family, and each relative sees whether they are.
fn Cast.expect_stops(self, model: Model) {
  family = @rose.send(Server.family.mine())
  for kin in Kin.all {
    is_stopped = model.stopped.has(kin)
    listed = if model.members.has(kin) { family.members } else { family.turned_away }
    expect listed.first_where(person => person.id == @id(kin))?.is_stopped == is_stopped
    if not model.members.has(kin) { continue }
    expect @client(kin).send(Server.questions.mine(family.memoir_id)).is_stopped == is_stopped
  }
}

// Each run begins with three questions and a chain of four memories, three of which share a date,
// so that most steps do something.
const opening: List<Step> = [
  :ask(:lena, true),
  :ask(:max, false),
  :ask(:lena, false),
  :answer(0, Form { date: :from_2000(-30, :december), for_lena: true, for_max: true }),
  :write(Form { date: :from_memory(0, 2, :june), for_lena: true, for_max: false }),
  :write(Form { date: :from_memory(1, -2, :december), for_lena: true, for_max: true }),
  :write(Form { date: :months_from(1, -18), for_lena: false, for_max: true }),
]

fn compare_over(steps: [Step]) {
  play(() => {
    rose = grandmother("Rose")
    var cast = Cast { kin: Kin.all.map(kin => relative_of(rose, kin.name)), rose }
    var model = Model {}
    for number, step in opening + steps {
      model = cast.take_step(model, step, number)
      cast.expect_books(model)
      cast.expect_prompt(model)
      cast.expect_hints(model)
      cast.expect_stops(model)
    }
  })
}

test "the server accepts, refuses and shows what the model does" (steps: Steps) with scenarios {
  set_time_limit(5m)
  compare_over(steps)
}

test "a question that's put off is still there after more than a month" with scenarios {
  compare_over([Step.put_off(1), :decline(2)] + List.filled(8, Step.pass_four_days))
}

test "her order outlasts a restart, and a correction that moves some of it" with scenarios {
  compare_over([
    :swap(1, none),
    :swap(0, none),
    :swap(0, 2),
    :crash,
    :correct(0, Form { date: :from_2000(-29, :december), for_lena: true, for_max: true }),
    :correct(1, Form { date: :from_memory(0, 2, :mid), for_lena: true, for_max: true }),
    :correct(1, Form { date: :months_from(0, 19), for_lena: true, for_max: true }),
    :delete(1),
  ])
}

test "each relative's hint follows their own book" with scenarios {
  compare_over([
    :correct(1, Form { date: :from_memory(0, -25, :june), for_lena: true, for_max: false }),
    :correct(2, Form { date: :from_memory(1, 10, none), for_lena: true, for_max: true }),
    :catch_up(:max),
    :tick(2, :lena, false),
    :stop(:lena),
    :remove(:max),
    :let_in(:max),
  ])
}
