// How well each decade of a life is covered, and which one to invite her to write about.
import ../share/years { Year }

// The latest decade ends at the present year, so it may be short.
pub data Decade { key number: Int, first_year: Int, last_year: Int, memory_count: Size }

// `years` has the year of each memory.
pub fn decade(number: Int, birth_year: Year, this_year: Int, years: [Year]) -> Decade {
  first_year = birth_year + number * 10
  last_year = min(first_year + 9, this_year)
  memory_count = years.count(year => first_year <= year <= last_year)
  Decade { number, first_year, last_year, memory_count }
}

pub fn decade_count(birth_year: Year, this_year: Int) -> Int {
  max(this_year - birth_year, 0) / 10 + 1
}

// The thinnest decade has the fewest memories for each year that she has lived of it. Going by the
// count alone would ask about a decade that has just begun until it had as many as a whole one.
pub fn thinnest(birth_year: Year, this_year: Year, years: [Year]) -> Decade {
  require birth_year <= this_year
  claim is_thinnest(result, birth_year, this_year, years)

  var best = decade(0, birth_year, this_year, years)
  for number in 1..decade_count(birth_year, this_year) {
    invariant 0 <= best.number < number
      and best == decade(best.number, birth_year, this_year, years)
    invariant every earlier in 0..number {
      is_preferred(best, earlier, birth_year + 10 * earlier, this_year, years)
    }

    next = decade(number, birth_year, this_year, years)
    if next.memory_count * best.length() < best.memory_count * next.length() { best = next }
  }

  best
}

fn Decade.length(self) -> Int { @last_year - @first_year + 1 }

pub spec fn is_thinnest(chosen: Decade, birth_year: Int, this_year: Int, years: [Year]) -> Bool {
  // She's never asked about years that she hasn't lived.
  birth_year <= chosen.first_year <= chosen.last_year <= this_year
    and chosen.first_year == birth_year + 10 * chosen.number
    and chosen.last_year == min(chosen.first_year + 9, this_year)
    and chosen.memory_count == years.count(year => chosen.first_year <= year <= chosen.last_year)
    // No decade is thinner, and no earlier one is as thin.
    and every number in 0..=(this_year - birth_year) / 10 {
      is_preferred(chosen, number, birth_year + 10 * number, this_year, years)
    }
}

// Whether `chosen` is thinner than the decade that begins in `first_year`, or is as thin and comes
// no later. The fractions are compared by multiplying out.
spec fn is_preferred(
  chosen: Decade,
  number: Int,
  first_year: Int,
  this_year: Int,
  years: [Year],
) -> Bool {
  last_year = min(first_year + 9, this_year)
  mine = chosen.memory_count * (last_year - first_year + 1)
  theirs = years.count(year => first_year <= year <= last_year)
    * (chosen.last_year - chosen.first_year + 1)
  mine < theirs or (mine == theirs and chosen.number <= number)
}
