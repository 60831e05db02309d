// The tests behind `State.rules`. Each says whether a change from `before` to `after` is allowed.
// They share no code with the mutations, so that one slip can't be in both.
import ./state { State }

pub fn own_name(before: State, after: State, user_id: Str) -> Bool {
  after.names.all_changes(before.names, (id, _, _) => id == user_id)
}

pub fn own_memoir(before: State, after: State, user_id: Str) -> Bool {
  after.memoirs.all_changes(before.memoirs, (id, _, _) => id == user_id)
}

// All that anyone else can do is ask, once, in their own name.
pub fn she_decides_her_family(before: State, after: State, user_id: Str) -> Bool {
  after.memberships.all_changes(before.memberships, (key, was, now) => {
    if was is none { key.1 == user_id and now?.standing == :asking } else { key.0 == user_id }
  })
}
