// A memory's date as the storyteller gives it, and what she's told when it can't be right.
import calls
import ../share/years { Year }
import ./timeline { Dating, Offset, Refusal }

pub type Distance = Int where 0 <= it <= 400, "Enter a number of years, or 0 for the same year."
pub type Direction = after | before
pub data Relation { years: Distance, direction: Direction = :after, anchor_id: Text }
pub type When = in_year(Year) | relative(Relation)

pub fn to_dating(when: When) -> Dating {
  claim if succeeds { means(when, result) }

  match when {
    :in_year(year) => :in_year(year)
    :relative(relation) => {
      if relation.anchor_id.is_empty() { fail calls.invalid("Choose the memory to count from.") }
      years = if relation.direction is :after { relation.years } else { -relation.years }
      :relative(Offset { anchor: relation.anchor_id, years })
    }
  }
}

pub fn to_when(dating: Dating) -> When {
  claim means(result, dating)

  match dating {
    :in_year(year) => :in_year(year)
    :relative(offset) => :relative(Relation {
      years: offset.years.abs(),
      direction: if offset.years < 0 { :before } else { :after },
      anchor_id: offset.anchor,
    })
  }
}

pub spec fn means(when: When, dating: Dating) -> Bool {
  match (when, dating) {
    (:in_year(given), :in_year(saved)) => given == saved
    (:relative(given), :relative(saved)) => given.anchor_id == saved.anchor
      and saved.years == (if given.direction is :before { -1 } else { 1 }) * given.years
    else => false
  }
}

// `title_of` names a memory that the change would move.
pub fn explain(
  refusal: Refusal,
  title_of: fn(Str) -> Text fails calls.CallError,
) -> calls.CallError {
  calls.invalid(match refusal {
    :unknown_anchor => "The memory that you're counting from has been deleted. Choose another."
    :circular => "A memory can't be dated from itself, or from one that's dated from it."
    :out_of_range(id) => "That would put “{title_of(id)}” in the future, or before 1800."
  })
}
