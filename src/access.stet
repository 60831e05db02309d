// Who may see what. Queries and mutations get their rows from these functions, and don't test the
// user themselves.
import calls
import server/backend { User }
import ./state { Memoir, State }

// A caller who has a memoir, and is working on it. Only this module can make one.
pub check Storyteller { pub readonly id: Text, pub readonly memoir: Memoir }

pub fn storyteller(db: State, user: User) -> Storyteller {
  memoir = db.memoirs.get(user.id) else fail calls.not_found("You haven't started a memoir.")
  Storyteller { id: user.id, memoir }
}

pub fn has_memoir(db: State, user: User) -> Bool { db.memoirs.has(user.id) }
