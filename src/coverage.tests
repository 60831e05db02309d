// Someone born in 2000 has had two whole decades by 2021, and two years of a third.
fn invited(years: [Year]) -> Int { thinnest(2000, 2021, years).number }

test "the earliest of the emptiest decades comes first" {
  expect invited([]) == 0
  expect invited([2009]) == 1
  expect invited([2010, 2009]) == 2
  expect invited([2020, 2010, 2000, 2000]) == 1
}

test "a decade that has just begun needs fewer memories" {
  expect invited([2000, 2001, 2010, 2011, 2020]) == 0
  expect invited(List.filled(6, 2005) + List.filled(6, 2015) + [2020]) == 2
}

test "stories from before her birth cover no decade" { expect invited([1990, 1999]) == 0 }

test "a life that began this year has one short decade" {
  expect thinnest(2027, 2027, [])
    == Decade { number: 0, first_year: 2027, last_year: 2027, memory_count: 0 }
}
