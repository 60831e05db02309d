const today = time.Date { year: 2027, month: 3, day: 10 }

fn after(anchor: Str, years: YearsApart) -> Dating { :relative(Offset { anchor, years }) }

// The shop is dated from the move, and the fire from the shop. The school stands alone.
fn sample() -> Timeline {
  Timeline {}
    .with_new("move", :in_year(1960), today)
    .with_new("shop", after("move", 2), today)
    .with_new("fire", after("shop", -1), today)
    .with_new("school", :in_year(1949), today)
}

fn years(timeline: Timeline) -> List<Int> { timeline.entries.map((_, entry) => Int(entry.year)) }

expect years(sample()) == [1960, 1962, 1961, 1949]

test "a correction moves what's dated from that memory, and nothing else" {
  expect years(sample().with_correction("move", :in_year(1957), today)) == [1957, 1959, 1958, 1949]
  expect years(sample().with_correction("shop", after("school", 20), today))
    == [1960, 1969, 1968, 1949]
}

test "a memory can't be dated from itself, even through others" {
  dating = after(each("move", "shop", "fire"), each(-1, 0, 1))
  expect sample().with_correction("move", dating, today) fails Refusal.circular
}

test "a timeline with a circle in it can't be made at all" {
  var entries = Map<Text, Entry>()
  entries["hen"] = Entry { dating: after("egg", 0), year: 1950, depth: each(0, 1, 2) }
  entries["egg"] = Entry { dating: after("hen", 0), year: 1950, depth: 1 }
  expect not all_agree(entries)
}

test "a correction can't push another memory into the future" {
  expect years(sample().with_correction("move", :in_year(2025), today)) == [2025, 2027, 2026, 1949]
  expect sample().with_correction("move", :in_year(2026), today) fails Refusal.out_of_range("shop")
}

test "when an anchor goes, what was dated from it keeps its year and its own followers" {
  rest = sample().without("move")
  expect years(rest) == [1962, 1961, 1949]
  expect years(rest.with_correction("shop", :in_year(1970), today)) == [1970, 1969, 1949]
}

test "a month or a part of the present year is refused until it has begun" {
  (part, first_month) =
    each((Part.early, 1), (:january, 1), (:april, 4), (:mid, 5), (:late, 9), (:december, 12))
  for month in 1..=12 {
    day = time.Date { year: 2027, month, day: 1 }
    expect Timeline {}.with_new("fall", :in_part(2026, part), day) succeeds
    if month >= first_month {
      expect Timeline {}.with_new("fall", :in_part(2027, part), day) succeeds
    } else {
      expect Timeline {}.with_new("fall", :in_part(2027, part), day) fails Refusal.out_of_range(
        "fall"
      )
    }
  }
}

// ## A slow model, which keeps only the datings and her book, and follows each chain from its start

type Slot = Int where 0 <= it <= 4
type Gap = Int where -40 <= it <= 40

type Step =
  | set_year(Slot, Gap, Part?)
  | count_years(Slot, Slot, Gap, Part?)
  | count_months(Slot, Slot, MonthsApart)
  | delete(Slot)
  | swap(Slot, Slot)
  | swap_with_next(Slot)

const calendar: List<Part> = [
  :january, :february, :march, :april, :may, :june, :july, :august, :september, :october, :november,
  :december,
]

// This is none for a chain that's broken, that counts from a missing month, or that's longer than
// `links`, as a circle is.
fn model_date(datings: Map<Text, Dating>, id: Str, links: Int = 9) -> Date? {
  if links == 0 { return none }
  match try datings.get(id) {
    :in_year(year) => Date { year }
    :in_part(year, part) => Date { year, part }
    :relative(offset) => Date {
      year: (try model_date(datings, offset.anchor, links: links - 1)).year + offset.years,
      part: offset.part,
    }
    :in_months(offset) => {
      from = try model_date(datings, offset.anchor, links: links - 1)
      first = try time.Date.of(from.year, (try calendar.find(try from.part)) + 1, 1)
      counted = try first.plus_months(offset.months)
      Date { year: counted.year, part: calendar[counted.month - 1] }
    }
  }
}

fn has_happened(date: Date) -> Bool {
  1800 <= date.year < 2027
    or (date.year == 2027 and date.part is none | some(:early | :january | :february | :march))
}

fn model_after(datings: Map<Text, Dating>, id: Str, dating: Dating?) -> Map<Text, Dating> {
  var next = copy datings
  if dating is some(new_dating) {
    next[id] = new_dating
  } else {
    _ = next.swap_remove(id)
    for other, was in datings {
      if was.anchor() != id { continue }
      date = model_date(datings, other) else panic("the model is sound")
      next[other] = outright(date.year, date.part)
    }
  }

  is_sound = next.all((key, _) => model_date(next, key) is some(date) and has_happened(date))
  if is_sound { next } else { datings }
}

const year_runs: List<Part?> = [
  :early, :january, :february, :march, :april, :may, :june, :mid, :july, :august, :september,
  :october, :november, :december, :late, none,
]

// Those that are new or have moved go to the end, and a stable sort then takes each to its date.
fn book_after(book: [Text], was: Map<Text, Dating>, now: Map<Text, Dating>) -> List<Text> {
  ids = book.filter(id => now.has(id)) + now.keys().filter(id => not was.has(id))
  ids.sorted_by(id => model_date(now, id) != model_date(was, id)).sorted_by(id => {
    date = model_date(now, id) else panic("the model is sound")
    (date.year, year_runs.find(date.part) else panic("that has every part"))
  })
}

fn timeline_after(timeline: Timeline, id: Str, dating: Dating?) -> Timeline {
  wanted = dating else return timeline.without(id)
  if timeline.entries.has(id) { return timeline.with_correction(id, wanted, today) }
  timeline.with_new(id, wanted, today)
}

// Each run begins with a chain that mixes the units, so that most steps move something.
const opening: List<Step> = [
  :set_year(0, 30, :june),
  :count_months(1, 0, 5),
  :count_years(2, 1, 2, :march),
  :count_months(3, 2, -3),
]

fn compare_over(steps: [Step]) {
  var timeline = Timeline {}, datings = Map<Text, Dating>(), book = List<Text>()
  for step in steps {
    match step {
      :swap(slot, _) | :swap_with_next(slot) => {
        (first, next) = (Text("{slot}"), book.find("{slot}").map(at => at + 1))
        second: Text = if step is :swap(_, other) {
          "{other}"
        } else {
          book.get(next else 0) else ""
        }

        is_allowed = next is some(at)
          and book.get(at) == second
          and model_date(datings, first) == model_date(datings, second)
        expect timeline.can_swap(first, second) == is_allowed
        if is_allowed and next is some(at) {
          book.swap(at - 1, at)
          timeline = timeline.with_swap(first, second)
        }
      }
      :set_year(slot, _, _)
          | :count_years(slot, _, _, _)
          | :count_months(slot, _, _)
          | :delete(slot) => {
        next = model_after(datings, "{slot}", dating_of(step))
        book = book_after(book, datings, next)
        datings = next
        timeline = timeline_after(timeline, "{slot}", dating_of(step)) catch _ { copy timeline }
      }
    }

    expect timeline.in_order() == book
    for id, entry in timeline.entries { expect model_date(datings, id) == entry.date() }
  }
}

fn dating_of(step: Step) -> Dating? {
  match step {
    :set_year(_, gap, part) => outright(1990 + gap, part)
    :count_years(_, anchor, years, part) => :relative(Offset { anchor: "{anchor}", years, part })
    :count_months(_, anchor, gap) => :in_months(MonthOffset { anchor: "{anchor}", months: gap })
    else => none
  }
}

test "any run of changes gives the dates and the order that the model does" (steps: List<Step>) {
  compare_over(opening + steps)
}

// Keeps a step to two years and two months, so that memories often share a date.
fn crowded(step: Step) -> Step {
  match step {
    :set_year(slot, gap, _) => :set_year(slot, gap % 2, :december)
    :count_years(slot, anchor, gap, _) => :count_years(slot, anchor, gap % 2, :december)
    :count_months(slot, anchor, gap) => :count_months(slot, anchor, gap % 2)
    else => step
  }
}

test "and so does one in which most memories share a date" (steps: List<Step>) {
  same_month = List.filled_by(4, slot => Step.count_months(slot + 1, 0, 0))
  compare_over([Step.set_year(0, 0, :december)] + same_month + steps.map(crowded))
}

test "memories that come to one date from several keep the order that they had" {
  compare_over([
    :set_year(0, 0, :december),
    :count_months(1, 0, 1),
    :count_years(2, 1, 0, :february),
    :count_years(3, 0, 1, :february),
    :count_months(4, 0, -1),
    :swap_with_next(2),
    :set_year(0, 1, :january),
    :set_year(0, 0, :december),
    :set_year(0, 2, :january),
  ])
}

test "two of several that were saved with no ranks can be swapped" {
  old_entry = Entry { dating: :in_year(1950), year: 1950, depth: 0 }
  var ids: List<Text> = ["a", "b", "c", "d"]
  var timeline = Timeline { entries: Map.of(ids, id => (id, old_entry)) }
  for at in [each(0, 1, 2), each(0, 1, 2)] {
    timeline = timeline.with_swap(ids[at], ids[at + 1])
    ids.swap(at, at + 1)
    expect timeline.in_order() == ids
  }
}
