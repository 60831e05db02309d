// The decade that a relative might ask about. It's chosen as her invitations are, but from their
// own book, since a count of all her memories would give the hidden ones away.
import server/backend { Now, User }
import ../share/years { Year }
import ./access
import ./account
import ./calendar
import ./coverage { Decade }
import ./ideas { Idea }
import ./invitations
import ./plain_book { Edition }
import ./state { State }

// `idea` is none once she has closed the subject of each one that suits the decade.
pub data Hint { storyteller: Text, decade: Decade, idea: Idea? }

// This is none for someone whose questions are stopped.
export query mine(user: User, db: State, now: Now, memoir_id: Text) -> Hint? {
  claim succeeds == (db.memberships.row((memoir_id, user.id))?.standing == :member)
  claim if succeeds {
    (result is none) == access.has_stopped(db, memoir_id, user.id)
  }

  // It names the thinnest decade of their book, with the idea that she'd be offered for that.
  // `is_thinnest` also keeps it to years that she has lived.
  spec edition = Edition { memoir_id, reader_id: user.id }
  claim if succeeds and result is some(hint) and db.memoirs.row(memoir_id) is some(memoir) {
    hint.idea == ideas.for_decade(hint.decade.number, hint.decade.memory_count, memoir.closed)
      and any years: List<Year> {
        edition.has_years(db, years)
          and coverage.is_thinnest(
            hint.decade,
            memoir.birth_year,
            max(memoir.birth_year, calendar.this_year(now)),
            years,
          )
      }
  }

  // Nobody is led to ask about a subject that she has closed.
  claim if succeeds and result?.idea is some(idea) {
    not access.has_closed(db, memoir_id, idea.subject)
  }

  reader = access.relative(db, user, memoir_id)
  if reader.is_stopped(db) { return none }
  offered = invitations.to_thinnest(reader.memoir, reader.years(db), now)
  Hint { storyteller: account.name_of(db, memoir_id), decade: offered.decade, idea: offered.idea }
}
