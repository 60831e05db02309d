// An invitation is a decade to write or ask about, with a place to start. Her prompts and her
// relatives' hints both come from here. `years` has the year of each memory that counts.
import ../share/years { Year }
import ./calendar
import ./coverage { Decade }
import ./ideas { Idea }
import ./state { Memoir }

pub data Invitation { decade: Decade, idea: Idea? }

pub fn to_decade(decade: Decade, memoir: Memoir) -> Invitation {
  Invitation { decade, idea: ideas.for_decade(decade.number, decade.memory_count, memoir.closed) }
}

pub fn to_thinnest(memoir: Memoir, years: [Year], now: Moment) -> Invitation {
  birth_year = memoir.birth_year
  to_decade(coverage.thinnest(birth_year, latest_year(birth_year, now), years), memoir)
}

pub fn decades_lived(memoir: Memoir, years: [Year], now: Moment) -> List<Decade> {
  (birth_year, this_year) = (memoir.birth_year, latest_year(memoir.birth_year, now))
  List.filled_by(coverage.decade_count(birth_year, this_year), number => {
    coverage.decade(number, birth_year, this_year, years)
  })
}

// This is the present year, unless the server's clock has been set back to before her birth.
fn latest_year(birth_year: Year, now: Moment) -> Year { max(birth_year, calendar.this_year(now)) }
