// Who may see what. Queries and mutations get their rows from these functions, and don't test the
// user themselves.
import calls
import server/backend { User }
import ./state { Membership, Memoir, Standing, State }

// ## The storyteller

// A caller who has a memoir, and is working on it. Only this module can make one.
pub check Storyteller { pub readonly id: Text, pub readonly memoir: Memoir }

pub fn storyteller(db: State, user: User) -> Storyteller {
  memoir = db.memoirs.get(user.id) else fail calls.not_found("You haven't started a memoir.")
  Storyteller { id: user.id, memoir }
}

pub fn has_memoir(db: State, user: User) -> Bool { db.memoirs.has(user.id) }

// Everyone who has ever asked to join her family, by id.
pub fn Storyteller.memberships(self, db: State) -> Map<Text, Membership> {
  Map.of(db.memberships.all().under(@id).to_list(), ((key, row)) => (key.1, row))
}

pub fn Storyteller.membership(self, db: State, person_id: Str) -> Membership {
  db.memberships.get((@id, person_id))
    else fail calls.not_found("That person hasn't asked to join your family.")
}

// ## Whoever has her link

// A memoir's id can't be guessed, and all that it opens is her name.
pub fn invited_by(db: State, memoir_id: Str) -> Text {
  if not db.memoirs.has(memoir_id) { fail calls.not_found("That link doesn't lead to a memoir.") }
  db.names.get(memoir_id) else ""
}

pub fn own_standing(db: State, user: User, memoir_id: Str) -> Standing? {
  db.memberships.get((memoir_id, user.id))?.standing
}

// The memoirs in whose families the user has this standing.
pub fn memoirs_where(db: State, user: User, standing: Standing) -> List<Text> {
  rows = db.memberships.all_with_key(it => it.person, user.id).to_list()
  rows.filter(((_, row)) => row.standing == standing).map(((key, _)) => key.0)
}
