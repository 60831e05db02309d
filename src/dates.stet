// A memory's date as the storyteller gives it, and what she's told when it can't be right.
import calls
import ../share/months { Part }
import ../share/years { Year }
import ./timeline { Dating, Offset, Refusal }

pub type Distance = Int where 0 <= it <= 400, "Enter a number of years, or 0 for the same year."
pub type Direction = after | before
pub data Relation { years: Distance, direction: Direction = :after, anchor_id: Text }

// The page can only reopen unfinished writing if this has just the cases and fields that it had
// when the writing was begun. So anything new about a date goes beside it, in Given.
pub type When = in_year(Year) | relative(Relation)

pub data Given { when: When, part: Part? = none }

pub fn to_dating(given: Given) -> Dating {
  claim if succeeds { means(given, result) }

  match given.when {
    :in_year(year) => timeline.outright(year, given.part)
    :relative(relation) => {
      if relation.anchor_id.is_empty() { fail calls.invalid("Choose the memory to count from.") }
      years = if relation.direction is :after { relation.years } else { -relation.years }
      :relative(Offset { anchor: relation.anchor_id, years, part: given.part })
    }
  }
}

pub fn to_given(dating: Dating) -> Given {
  claim means(result, dating)

  match dating {
    :in_year(year) => Given { when: :in_year(year) }
    :in_part(year, part) => Given { when: :in_year(year), part }
    :relative(offset) => Given { when: counted(offset.years, offset.anchor), part: offset.part }
  }
}

fn counted(distance: timeline.YearsApart, anchor_id: Text) -> When {
  direction: Direction = if distance < 0 { :before } else { :after }
  :relative(Relation { years: distance.abs(), direction, anchor_id })
}

pub spec fn means(given: Given, dating: Dating) -> Bool {
  match (given.when, dating) {
    (:in_year(year), :in_year(saved)) => year == saved and given.part is none
    (:in_year(year), :in_part(saved, part)) => year == saved and given.part == part
    (:relative(relation), :relative(saved)) => relation.anchor_id == saved.anchor
      and saved.years == (if relation.direction is :before { -1 } else { 1 }) * relation.years
      and given.part == saved.part
    else => false
  }
}

// `title_of` names a memory that the change would move.
pub fn explain(
  refusal: Refusal,
  title_of: fn(Str) -> Text fails calls.CallError,
) -> calls.CallError {
  calls.invalid(match refusal {
    :unknown_anchor => "The memory that you're counting from has been deleted. Choose another."
    :circular => "A memory can't be dated from itself, or from one that's dated from it."
    :out_of_range(id) => "That would put “{title_of(id)}” in the future, or before 1800."
  })
}
