// What the dates come to while she fills in a form. The server works them out again when she saves.
import ../../share/months { Date }
import ../../src/dates { Given }
import ../../src/memories { Follower }
import ./dated { Dated }

// `date_of` finds the memory that it counts from. This is none if that isn't there, or has no month
// to count from.
pub fn date_meant(given: Given, date_of: fn(Str) -> Date?) -> Date? {
  match given.when {
    :in_year(year) => Date { year, part: given.part }
    :relative(relation) => {
      anchor = try date_of(relation.anchor_id)
      distance = if relation.direction is :after { relation.years } else { -relation.years }
      match given.unit {
        :years => Date { year: anchor.year + distance, part: given.part }
        :months => anchor.plus_months(distance)
      }
    }
  }
}

pub data Move { key id: Text, title: Text, from: Date, to: Date }

// `needs_month` has the title of a memory that would have no month to count from.
pub type Effect = moves(List<Move>) | needs_month(title: Text)

// What giving memory `id` this date would do to the memories that are dated from it.
pub fn effect_of(id: Text, date: Date, followers: [Follower]) -> Effect {
  var dates = Map<Text, Date>()
  dates[id] = date
  for follower in followers.sorted_by(it => it.depth) {
    counted = date_meant(follower.given, anchor_id => copy dates.get(anchor_id))
    dates[follower.id] = counted else return :needs_month(follower.title)
  }

  moves =
    followers.map(it => Move { id: it.id, title: it.title, from: it.date(), to: dates[it.id] })

  :moves(moves.filter(move => move.to != move.from))
}
