// The tests behind `State.rules`. Each says whether a change from `before` to `after` is allowed.
// They share no code with the mutations, so that one slip can't be in both.
import server/private_rows { Private }
import ../share/subjects { Subject }
import ./state { Question, State }

// The claim in main.stet stops anything but `State.rules` from reaching this.
fn inside<T>(stored: Private<T>) -> read T {
  from stored

  stored.read(private_rows.read_as(stored.owner)) else panic("that's its owner")
}

pub fn own_name(before: State, after: State, user_id: Str) -> Bool {
  after.names.all_changes(before.names, (id, _, _) => id == user_id)
}

pub fn own_memoir(before: State, after: State, user_id: Str) -> Bool {
  after.memoirs.all_changes(before.memoirs, (id, _, _) => id == user_id)
}

// All that anyone else can do is ask, once, in their own name. So only she starts or ends a stop.
// She knows them by the address that they asked with, so that stays.
pub fn she_decides_her_family(before: State, after: State, user_id: Str) -> Bool {
  after.memberships.all_changes(before.memberships, (key, was, now) => {
    if was is none {
      return key.1 == user_id
        and now is some(added)
        and added.standing is :asking
        and not added.is_stopped
    }

    key.0 == user_id and now?.email == was?.email
  })
}

// A family that was larger before there was a limit keeps everyone, but takes nobody in.
pub fn family_fits(before: State, after: State) -> Bool {
  after.memberships.all_changes(before.memberships, (key, was, now) => {
    has_come_in = was?.standing != :member and now?.standing == :member
    not has_come_in or after.memberships.count_by(it => it.family, key.0) <= 200
  })
}

pub fn own_memories(before: State, after: State, user_id: Str) -> Bool {
  after.memories.all_changes(before.memories, (key, _, now) => {
    key.0 == user_id and (now is none or now?.owner == user_id)
  })
    and after.timelines.all_changes(before.timelines, (id, _, now) => {
      id == user_id and now?.owner == user_id
    })
}

// This can be broken by choosing a stranger, or by removing someone who is still a reader.
pub fn readers_are_family(before: State, after: State) -> Bool {
  after.memories.all_changes(before.memories, (key, _, now) => {
    stored = now else return true
    inside(stored).readers.all(id => after.memberships.get((key.0, id))?.standing == :member)
  })
    and after.memberships.all_changes(before.memberships, (key, was, now) => {
      has_left = was?.standing == :member and now?.standing != :member
      not has_left
        or after.memories.all().under(key.0).values().all(it => not inside(it).readers.has(key.1))
    })
}

// Whoever loses a memory or their place in the family has their count raised, and nothing lowers
// it.
pub fn counts_unticks(before: State, after: State, user_id: Str) -> Bool {
  after.unticks.all_changes(before.unticks, (key, _, _) => {
    key.0 == user_id and has_more_unticks(before, after, key)
  })
    and after.memories.all_changes(before.memories, (key, was, now) => {
      (some(old_row), some(new_row)) = (was, now) else return true
      readers = Set.of(inside(new_row).readers)
      inside(old_row).readers
        .all(id => readers.has(id) or has_more_unticks(before, after, (key.0, id)))
    })
    and after.memberships.all_changes(before.memberships, (key, was, now) => {
      has_left = was?.standing == :member and now?.standing != :member
      not has_left or has_more_unticks(before, after, key)
    })
}

fn has_more_unticks(before: State, after: State, key: (Text, Text)) -> Bool {
  (after.unticks.get(key) else 0) > (before.unticks.get(key) else 0)
}

pub fn dates_match(before: State, after: State) -> Bool {
  after.memories.all_changes(before.memories, (key, was, now) => {
    (was is none) == (now is none) or dates_match_in(after, key.0)
  }) and after.timelines.all_changes(before.timelines, (id, _, _) => dates_match_in(after, id))
}

fn dates_match_in(db: State, memoir_id: Str) -> Bool {
  dated = db.timelines.get(memoir_id).map(stored => inside(stored).entries.keys()) else []
  dated.size == db.memories.count_under(memoir_id)
    and dated.all(id => db.memories.has((memoir_id, id)))
}

pub fn stays_closed(before: State, after: State) -> Bool {
  after.memoirs.all_changes(before.memoirs, (_, was, now) => {
    old_memoir = was else return true
    now is some(new_memoir) and old_memoir.closed.all(subject => new_memoir.closed.has(subject))
  })
}

pub fn asks_on_open_subjects(before: State, after: State) -> Bool {
  after.questions.all_changes(before.questions, (key, was, now) => {
    (none, some(added)) = (was, now) else return true
    after.memoirs.get(key.0) is some(memoir) and not memoir.closed.has(inside(added).subject)
  })
}

pub fn stopped_cannot_ask(before: State, after: State) -> Bool {
  after.questions.all_changes(before.questions, (key, was, now) => {
    (none, some(added)) = (was, now) else return true
    before.memberships.get((key.0, inside(added).asker_id))?.is_stopped != true
  })
}

// This can be broken by saving a question, or by stopping someone and leaving one of theirs.
pub fn stopped_have_none_waiting(before: State, after: State) -> Bool {
  after.questions.all_changes(before.questions, (key, _, now) => {
    stored = now else return true
    not defies_stop(after, key.0, inside(stored))
  })
    and after.memberships.all_changes(before.memberships, (key, was, now) => {
      has_stopped = was?.is_stopped != true and now?.is_stopped == true
      not has_stopped
        or after.questions.all()
          .under(key.0)
          .values()
          .all(it => not defies_stop(after, key.0, inside(it)))
    })
}

fn defies_stop(db: State, memoir_id: Str, question: Question) -> Bool {
  db.memberships.get((memoir_id, question.asker_id))?.is_stopped == true
    and question.settled_at is none
    and not (db.memoirs.get(memoir_id) is some(memoir) and memoir.closed.has(question.subject))
}

// The asker adds a question and may take it back. In between, only the storyteller marks it.
pub fn own_questions(before: State, after: State, user_id: Str) -> Bool {
  after.questions.all_changes(before.questions, (key, was, now) => match (was, now) {
    (none, some(added)) => added.owner == key.0
      and inside(added).asker_id == user_id
      and inside(added).signed == before.names.get(user_id)
      and before.memberships.get((key.0, user_id))?.standing == :member
    (some(removed), none) =>
      inside(removed).asker_id == user_id and inside(removed).settled_at is none
    (some(old_row), some(new_row)) => key.0 == user_id
      and new_row.owner == user_id
      and words_of(inside(new_row)) == words_of(inside(old_row))
    (none, none) => true
  })
}

// Once she has answered or declined a question, it never comes back.
pub fn stays_settled(before: State, after: State) -> Bool {
  after.questions.all_changes(before.questions, (_, was, now) => {
    (some(old_row), some(new_row)) = (was, now) else return true
    inside(old_row).settled_at is none or inside(new_row).settled_at is not none
  })
}

fn words_of(question: Question) -> (Text, Text?, Subject, Text) {
  (question.asker_id, question.signed, question.subject, question.text)
}

// The job that sends one moves it on, and acts for nobody.
pub fn own_reminders(before: State, after: State, user_id: Str) -> Bool {
  after.reminders.all_changes(before.reminders, (id, was, now) => {
    id == user_id or (user_id.is_empty() and was is not none and now is not none)
  })
}
