// How a decade is described, in her invitation and in a relative's hint.
import ../../src/coverage { Decade }

// As in "1972 to 1981: no memories yet".
pub fn years_and_count(decade: Decade) -> Text {
  years = if decade.first_year == decade.last_year {
    "{decade.first_year}"
  } else {
    "{decade.first_year} to {decade.last_year}"
  }

  if decade.memory_count == 0 { return "{years}: no memories yet" }
  "{years}: {decade.memory_count.with_noun("memory", "memories")} so far"
}
