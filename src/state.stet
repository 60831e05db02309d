// What the server saves, and the rules that every change follows. Rows are held in memory, and each
// change is synced to a log on disk before the reply is sent.
import server/members
import server/private_rows { Private }
import server/saved_state
import server/store
import ../share/subjects { Subject }
import ../share/years { Year }
import ./access
import ./rules
import ./timeline { Timeline }

// A form shows the message that follows each `where`.
pub type UserName = Text
  where not it.is_blank() and it.char_count() <= 100, "Enter a name of up to 100 characters."

// An account has at most one memoir, so a memoir's id is its storyteller's.
// `questions_in_a_row` counts those that she has answered since she last wrote without one.
pub data Memoir {
  birth_year: Year,
  closed: List<Subject> = [],
  questions_in_a_row: Size = 0,
  last_written_at: Moment? = none,
}

// Someone who was turned away or removed keeps their row, so that they can't go on asking.
pub type Standing = asking | member | turned_away

// The storyteller is shown the confirmed address, since anyone can call themselves by any name.
// `is_stopped` says that she has stopped their questions, which outlasts any change of standing.
pub data Membership { email: Text, standing: Standing, is_stopped: Bool = false }

pub data MembershipIndexes {
  person: store.Index<Text>,
  family: store.Index<Text>,  // by storyteller, of just those who are in it
}

pub MembershipIndexes is store.Indexes<(Text, Text), Membership> {
  fn add_keys(edit self, key: (Text, Text), membership: Membership) {
    @person.add(key.1)
    if membership.standing is :member { @family.add(key.0) }
  }
}

pub type Title = Text
  where not it.is_blank() and it.char_count() <= 120, "Give it a title, of up to 120 characters."

pub type Story = Text
  where not it.is_blank() and it.char_count() <= 50_000, "Write something, up to 50,000 characters."

// Its date is in the memoir's Timeline. `readers` has the ids of the relatives that she chose.
pub data Memory {
  title: Title,
  text: Story,
  readers: List<Text>,
  written_at: Moment,
  question_id: Text? = none,
}

pub data MemoryIndexes {
  reader: store.Index<(Text, Text)>,  // by storyteller and relative
  text_bytes: store.Index<Text>,      // by storyteller
}

pub MemoryIndexes is store.Indexes<(Text, Text), Private<Memory>> {
  fn add_keys(edit self, key: (Text, Text), stored: Private<Memory>) {
    spec readers = stored.read_for_index(old @reader).readers
    claim every pair: (Text, Text) {
      @reader.has(pair) == ((old @reader).has(pair) or (pair.0 == key.0 and readers.has(pair.1)))
    }

    memory = stored.read_for_index(@reader)
    for id in memory.readers { @reader.add((key.0, id)) }
    @text_bytes.add_amount(key.0, memory.text.size)
  }
}

pub type QuestionText = Text
  where not it.is_blank() and it.char_count() <= 500, "Ask your question in up to 500 characters."

// A question is settled once she has answered or declined it, or has stopped or removed its asker.
// `signed` is the asker's name when they sent it. It's printed in the books, so it mustn't follow a
// change of name. Only a question that was saved before names were kept has none.
pub data Question {
  asker_id: Text,
  signed: UserName? = none,
  subject: Subject,
  text: QuestionText,
  asked_at: Moment,
  put_off_until: Moment? = none,
  settled_at: Moment? = none,
}

// `due_at` is none while they're paused. A storyteller who has turned them off has no row.
pub data Reminder { due_at: Moment?, unanswered: Size = 0 }

pub data ReminderIndexes { due: store.Due }

pub ReminderIndexes is store.Indexes<Text, Reminder> {
  fn add_keys(edit self, _id: Text, reminder: Reminder) { @due.add(reminder.due_at) }
}

// A Private row's owner is the storyteller, and only access.stet and the rules can look inside it.
pub type State {
  pub names: store.Table<Text, UserName> = store.Table(),  // by user
  pub memoirs: store.Table<Text, Memoir> = store.Table(),  // by storyteller

  // By storyteller and relative.
  pub memberships: store.Table<(Text, Text), Membership, store.InMemory, MembershipIndexes> =
    store.Table(),

  // By storyteller and id. The ids sort in the order that the memories were written.
  pub readonly memories: store.Table<(Text, Text), Private<Memory>, store.InMemory, MemoryIndexes> =
    store.Table(),
  pub readonly timelines: store.Table<Text, Private<Timeline>> = store.Table(),  // by storyteller

  // By storyteller and relative: how many times she has unticked them, for any memory, or removed
  // them. A tick in an unfinished edit only counts while this stays as it was.
  pub unticks: store.Table<(Text, Text), Size> = store.Table(),

  // By storyteller and id.
  pub questions: store.Table<(Text, Text), Private<Question>> = store.Table(),

  // By storyteller.
  pub reminders: store.Table<Text, Reminder, store.InMemory, ReminderIndexes> = store.Table(),
}

pub State is store.Tables

// Other modules can only change a memory or its date by these, and main.stet says which may.
pub fn State.insert_memory(edit self, memoir_id: Str, id: Str, take memory: Memory) {
  @memories.insert((memoir_id, id), Private(memoir_id, memory))
}

pub fn State.put_memory(edit self, memoir_id: Str, id: Str, take memory: Memory) {
  @memories.put((memoir_id, id), Private(memoir_id, memory))
}

pub fn State.remove_memory(edit self, memoir_id: Str, id: Str) { @memories.remove((memoir_id, id)) }

pub fn State.put_timeline(edit self, memoir_id: Str, take timeline: Timeline) {
  claim identical(access.saved_timeline(self, memoir_id), some(old timeline))
  claim @timelines.differs_only_at(old @timelines, memoir_id)

  @timelines.put(memoir_id, Private(memoir_id, timeline))
}

pub proof fn stops_hold_at_first() { claim access.stops_hold(State {}) }

pub const database = saved_state.Database<State>.new()

// Users sign in with an email address that they've shown is theirs. Their session is in a cookie.
pub const store_options: saved_state.Options = saved_state.Options {
  members: members.Options { token_transport: :cookie, names: :confirmed_emails },

  // Removing a relative saves each of their memories again, in one change. That's 45 MB at the
  // limits, and the rest is so that a family that was larger before its limit can still shrink.
  max_change_bytes: 128 << 20,
}

pub State is saved_state.Stored {
  keeps_members = true
  keeps_jobs = true

  // This runs after every change, and nothing is saved if a rule is broken. Each `proved require`
  // shows that no mutation can break its rule. The tests themselves are in rules.stet.
  fn rules(before: State, after: State, edit tx: saved_state.Tx) {
    // A new table won't compile until it's listed here, as a reminder to give it a rule.
    State {
      names: _,
      memoirs: _,
      memberships: _,
      memories: _,
      timelines: _,
      unticks: _,
      questions: _,
      reminders: _,
    } = after

    tx.guard_rule("nobody sets someone else's name", rules.own_name(before, after, tx.user_id))

    kept_own_memoir = tx.keeps_rule(
      "only its storyteller changes a memoir",
      rules.own_memoir(before, after, tx.user_id),
    )
    proved require kept_own_memoir

    kept_family = tx.keeps_rule(
      "only the storyteller decides who is in her family",
      rules.she_decides_her_family(before, after, tx.user_id),
    )
    proved require kept_family

    kept_size = tx.keeps_rule("a family doesn't grow past 200", rules.family_fits(before, after))
    proved require kept_size

    kept_own_memories = tx.keeps_rule(
      "only the storyteller writes, dates, changes or deletes her memories",
      rules.own_memories(before, after, tx.user_id),
    )
    proved require kept_own_memories

    kept_closed = tx.keeps_rule("a closed subject stays closed", rules.stays_closed(before, after))
    proved require kept_closed

    kept_unasked = tx.keeps_rule(
      "no question is sent on a closed subject",
      rules.asks_on_open_subjects(before, after),
    )
    proved require kept_unasked

    kept_stopped = tx.keeps_rule(
      "nobody sends a question while she has stopped theirs",
      rules.stopped_cannot_ask(before, after),
    )
    proved require kept_stopped

    kept_questions = tx.keeps_rule(
      "only a relative asks, in their own name, and nobody changes their words",
      rules.own_questions(before, after, tx.user_id),
    )
    proved require kept_questions

    kept_settled =
      tx.keeps_rule("a settled question stays settled", rules.stays_settled(before, after))
    proved require kept_settled

    tx.guard_rule(
      "only she turns her reminders on or off",
      rules.own_reminders(before, after, tx.user_id),
    )
    tx.guard_rule("a memory's readers are in the family", rules.readers_are_family(before, after))
    tx.guard_rule(
      "each untick is counted, for good",
      rules.counts_unticks(before, after, tx.user_id),
    )
    tx.guard_rule("every memory has a date, and no others do", rules.dates_match(before, after))

    tx.guard_rule(
      "nobody whose questions are stopped has one waiting",
      rules.stopped_have_none_waiting(before, after),
    )
    if not tx.skips_proof {
      proved require if access.stops_hold(before) { access.stops_hold(after) }
    }
  }
}
