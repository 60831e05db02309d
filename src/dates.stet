// A memory's date as the storyteller gives it, and what she's told when it can't be right.
import calls
import ../share/months { Part }
import ../share/years { Year }
import ./timeline { Dating, MonthOffset, MonthsApart, Offset, Refusal }

pub type Distance = Int where 0 <= it <= 400, "Enter 0 to 400 years, or 0 to 120 months."
pub type Direction = after | before
pub data Relation { years: Distance, direction: Direction = :after, anchor_id: Text }

// The page can only reopen unfinished writing if this has just the cases and fields that it had
// when the writing was begun. So anything new about a date goes beside it, in Given and in
// `memories.Details`.
pub type When = in_year(Year) | relative(Relation)

pub type Unit = years | months

// `unit` is what a relation's `years` really counts. Counting in months leaves `part` unused.
pub data Given { when: When, unit: Unit = :years, part: Part? = none }

pub fn to_dating(given: Given) -> Dating {
  claim if succeeds { means(given, result) }

  match given.when {
    :in_year(year) => timeline.outright(year, given.part)
    :relative(relation) => {
      if relation.anchor_id.is_empty() { fail calls.invalid("Choose the memory to count from.") }
      distance = if relation.direction is :after { relation.years } else { -relation.years }
      match given.unit {
        :years =>
          :relative(Offset { anchor: relation.anchor_id, years: distance, part: given.part })
        :months => :in_months(MonthOffset {
          anchor: relation.anchor_id,
          months: MonthsApart.of(distance) else fail too_many_months(),
        })
      }
    }
  }
}

fn too_many_months() -> calls.CallError {
  calls.invalid("Count up to 120 months, or else count in years.")
}

pub fn to_given(dating: Dating) -> Given {
  claim means(result, dating)

  match dating {
    :in_year(year) => Given { when: :in_year(year) }
    :in_part(year, part) => Given { when: :in_year(year), part }
    :relative(offset) => Given { when: counted(offset.years, offset.anchor), part: offset.part }
    :in_months(offset) => Given { when: counted(offset.months, offset.anchor), unit: :months }
  }
}

fn counted(distance: timeline.YearsApart, anchor_id: Text) -> When {
  direction: Direction = if distance < 0 { :before } else { :after }
  :relative(Relation { years: distance.abs(), direction, anchor_id })
}

pub spec fn means(given: Given, dating: Dating) -> Bool {
  match (given.when, dating) {
    (:in_year(year), :in_year(saved)) => year == saved and given.part is none
    (:in_year(year), :in_part(saved, part)) => year == saved and given.part == part
    (:relative(relation), :relative(saved)) => given.unit is :years
      and is_distance(relation, saved.years, saved.anchor)
      and given.part == saved.part
    (:relative(relation), :in_months(saved)) =>
      given.unit is :months and is_distance(relation, saved.months, saved.anchor)
    else => false
  }
}

spec fn is_distance(relation: Relation, distance: Int, anchor_id: Text) -> Bool {
  relation.anchor_id == anchor_id
    and distance == (if relation.direction is :before { -1 } else { 1 }) * relation.years
}

// `title_of` names the memory that's in the way.
pub fn explain(
  refusal: Refusal,
  title_of: fn(Str) -> Text fails calls.CallError,
) -> calls.CallError {
  calls.invalid(match refusal {
    :unknown_anchor => "The memory that you're counting from has been deleted. Choose another."
    :circular => "A memory can't be dated from itself, or from one that's dated from it."
    :out_of_range(id) => "That would put “{title_of(id)}” in the future, or before 1800."
    :no_month(id) => months.no_month_message(title_of(id))
    :month_needed(id) => months.month_needed_message(title_of(id))
  })
}
