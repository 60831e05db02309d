const today = time.Date { year: 2027, month: 3, day: 10 }

fn after(anchor: Str, years: YearsApart) -> Dating { :relative(Offset { anchor, years }) }

// The shop is dated from the move, and the fire from the shop. The school stands alone.
fn sample() -> Timeline {
  Timeline {}
    .with_new("move", :in_year(1960), today)
    .with_new("shop", after("move", 2), today)
    .with_new("fire", after("shop", -1), today)
    .with_new("school", :in_year(1949), today)
}

fn years(timeline: Timeline) -> List<Int> { timeline.entries.map((_, entry) => Int(entry.year)) }

expect years(sample()) == [1960, 1962, 1961, 1949]

test "a correction moves what's dated from that memory, and nothing else" {
  expect years(sample().with_correction("move", :in_year(1957), today)) == [1957, 1959, 1958, 1949]
  expect years(sample().with_correction("shop", after("school", 20), today))
    == [1960, 1969, 1968, 1949]
}

test "a memory can't be dated from itself, even through others" {
  dating = after(each("move", "shop", "fire"), each(-1, 0, 1))
  expect sample().with_correction("move", dating, today) fails Refusal.circular
}

test "a timeline with a circle in it can't be made at all" {
  var entries = Map<Text, Entry>()
  entries["hen"] = Entry { dating: after("egg", 0), year: 1950, depth: each(0, 1, 2) }
  entries["egg"] = Entry { dating: after("hen", 0), year: 1950, depth: 1 }
  expect not all_agree(entries)
}

test "a correction can't push another memory into the future" {
  expect years(sample().with_correction("move", :in_year(2025), today)) == [2025, 2027, 2026, 1949]
  expect sample().with_correction("move", :in_year(2026), today) fails Refusal.out_of_range("shop")
}

test "when an anchor goes, what was dated from it keeps its year and its own followers" {
  rest = sample().without("move")
  expect years(rest) == [1962, 1961, 1949]
  expect years(rest.with_correction("shop", :in_year(1970), today)) == [1970, 1969, 1949]
}

test "a month or a part of the present year is refused until it has begun" {
  (part, first_month) =
    each((Part.early, 1), (:january, 1), (:april, 4), (:mid, 5), (:late, 9), (:december, 12))
  for month in 1..=12 {
    day = time.Date { year: 2027, month, day: 1 }
    expect Timeline {}.with_new("fall", :in_part(2026, part), day) succeeds
    if month >= first_month {
      expect Timeline {}.with_new("fall", :in_part(2027, part), day) succeeds
    } else {
      expect Timeline {}.with_new("fall", :in_part(2027, part), day) fails Refusal.out_of_range(
        "fall"
      )
    }
  }
}

// ## A slow model, which keeps only the datings and follows each chain from its start

type Slot = Int where 0 <= it <= 4
type Gap = Int where -40 <= it <= 40

type Step =
  | set_year(Slot, Gap, Part?)
  | count_years(Slot, Slot, Gap, Part?)
  | count_months(Slot, Slot, MonthsApart)
  | delete(Slot)

const calendar: List<Part> = [
  :january, :february, :march, :april, :may, :june, :july, :august, :september, :october, :november,
  :december,
]

// This is none for a chain that's broken, that counts from a missing month, or that's longer than
// `links`, as a circle is.
fn model_date(datings: Map<Text, Dating>, id: Str, links: Int = 9) -> Date? {
  if links == 0 { return none }
  match try datings.get(id) {
    :in_year(year) => Date { year }
    :in_part(year, part) => Date { year, part }
    :relative(offset) => Date {
      year: (try model_date(datings, offset.anchor, links: links - 1)).year + offset.years,
      part: offset.part,
    }
    :in_months(offset) => {
      from = try model_date(datings, offset.anchor, links: links - 1)
      first = try time.Date.of(from.year, (try calendar.find(try from.part)) + 1, 1)
      counted = try first.plus_months(offset.months)
      Date { year: counted.year, part: calendar[counted.month - 1] }
    }
  }
}

fn has_happened(date: Date) -> Bool {
  1800 <= date.year < 2027
    or (date.year == 2027 and date.part is none | some(:early | :january | :february | :march))
}

fn model_after(datings: Map<Text, Dating>, id: Str, dating: Dating?) -> Map<Text, Dating> {
  var next = copy datings
  if dating is some(new_dating) {
    next[id] = new_dating
  } else {
    _ = next.swap_remove(id)
    for other, was in datings {
      if was.anchor() != id { continue }
      date = model_date(datings, other) else panic("the model is sound")
      next[other] = outright(date.year, date.part)
    }
  }

  is_sound = next.all((key, _) => model_date(next, key) is some(date) and has_happened(date))
  if is_sound { next } else { datings }
}

fn timeline_after(timeline: Timeline, id: Str, dating: Dating?) -> Timeline {
  wanted = dating else return timeline.without(id)
  if timeline.entries.has(id) { return timeline.with_correction(id, wanted, today) }
  timeline.with_new(id, wanted, today)
}

// Each run begins with a chain that mixes the units, so that most steps move something.
const opening: List<Step> = [
  :set_year(0, 30, :june),
  :count_months(1, 0, 5),
  :count_years(2, 1, 2, :march),
  :count_months(3, 2, -3),
]

test "any run of changes gives the dates that the model does" (steps: List<Step>) {
  var timeline = Timeline {}, datings = Map<Text, Dating>()
  for step in opening + steps {
    (slot, dating): (Slot, Dating?) = match step {
      :set_year(changed, gap, part) => (changed, some(outright(1990 + gap, part)))
      :count_years(changed, anchor, gap, part) =>
        (changed, some(:relative(Offset { anchor: "{anchor}", years: gap, part })))
      :count_months(changed, anchor, gap) =>
        (changed, some(:in_months(MonthOffset { anchor: "{anchor}", months: gap })))
      :delete(changed) => (changed, none)
    }

    datings = model_after(datings, "{slot}", dating)
    timeline = timeline_after(timeline, "{slot}", dating) catch _ { copy timeline }
    expect timeline.entries.size == datings.size
    for id, entry in timeline.entries { expect model_date(datings, id) == entry.date() }
  }
}
