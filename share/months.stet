// Dates that may say more than a year.

// A month or a part of a year, in the order that a year runs. It has begun once `first_month` has.
pub table Part | label: Str  | first_month: Int {
  early        | "Early"     | 1
  january      | "January"   | 1
  february     | "February"  | 2
  march        | "March"     | 3
  april        | "April"     | 4
  may          | "May"       | 5
  june         | "June"      | 6
  mid          | "Mid"       | 5
  july         | "July"      | 7
  august       | "August"    | 8
  september    | "September" | 9
  october      | "October"   | 10
  november     | "November"  | 11
  december     | "December"  | 12
  late         | "Late"      | 9
}

// What a memory's date comes to, however she gave it.
pub data Date { year: Int, part: Part? = none }

// A memory with only a year comes after the rest of that year.
pub fn place_in_year(part: Part?) -> Int {
  if part is some(it) { Int(it) } else { 15 }
}

// A year runs: early, January to June, mid, July to December, late, and then just the year.
pub proof fn a_year_runs_in_order(part: Part, other: Part) {
  claim place_in_year(part) < place_in_year(none)
  claim place_in_year(:early) <= place_in_year(part) <= place_in_year(:late)
  claim if month_of(part) is some(month) {
    (place_in_year(part) < place_in_year(:mid)) == (month <= 6)
      and if month_of(other) is some(next) {
        (place_in_year(part) < place_in_year(other)) == (month < next)
      }
  }
}

// This is from 1 to 12. Early, mid and late aren't months.
pub fn month_of(part: Part?) -> Int? {
  named = try part
  if named is :early | :mid | :late { none } else { named.first_month }
}

pub table month_numbered(number: Int) -> Part {
  1    => :january
  2    => :february
  3    => :march
  4    => :april
  5    => :may
  6    => :june
  7    => :july
  8    => :august
  9    => :september
  10   => :october
  11   => :november
  else => :december
}

// This is none if the date has no month to count from.
pub fn Date.plus_months(self, count: Int) -> Date? {
  claim (result is none) == (month_of(@part) is none)
  claim if result is some(date) and month_of(@part) is some(from) {
    month_of(date.part) is some(to) and 12 * date.year + to == 12 * @year + from + count
  }

  since_january = (try month_of(@part)) - 1 + count
  Date {
    year: @year + since_january.floor_div(12),
    part: month_numbered(since_january.floor_mod(12) + 1),
  }
}

pub fn no_month_message(title: Str) -> Text {
  "“{title}” has no month to count from. Give it one, or count in years."
}

pub fn month_needed_message(title: Str) -> Text {
  "This needs a month, since “{title}” is counted from it in months."
}

// As in "June 1963", "Early 1963" or "1963".
pub fn Date.label(self) -> Text {
  if @part is some(it) { "{it.label} {@year}" } else { "{@year}" }
}

// The same, for the middle of a sentence.
pub fn Date.phrase(self) -> Text {
  if month_of(@part) is none { @label().lower_ascii() } else { @label() }
}

expect [none, some(Part.june), some(Part.early)].map(part => Date { year: 1963, part }.phrase())
  == ["1963", "June 1963", "early 1963"]
