// A life is divided into decades by age, so decade 2 is her twenties. Ages go by the year alone.

// All the years before she was born count as one decade.
pub const before_birth = -1

pub fn decade_of(year: Int, birth_year: Int) -> Int {
  if year < birth_year { before_birth } else { (year - birth_year) / 10 }
}

const names: List<Text> = [
  "childhood", "teens", "twenties", "thirties", "forties", "fifties", "sixties", "seventies",
  "eighties", "nineties",
]

// This fits after "your" or "my".
pub fn name(decade: Int) -> Text { names.get(decade) else "{decade * 10}s" }

expect [1941, 1942, 1951, 1952, 2027].map(year => decade_of(year, 1942)) == [-1, 0, 0, 1, 8]
expect name(2) == "twenties" and name(10) == "100s"
