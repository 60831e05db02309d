const today = time.Date { year: 2027, month: 3, day: 10 }

fn after(anchor: Str, years: YearsApart) -> Dating { :relative(Offset { anchor, years }) }

// The shop is dated from the move, and the fire from the shop. The school stands alone.
fn sample() -> Timeline {
  Timeline {}
    .with_new("move", :in_year(1960), today)
    .with_new("shop", after("move", 2), today)
    .with_new("fire", after("shop", -1), today)
    .with_new("school", :in_year(1949), today)
}

fn years(timeline: Timeline) -> List<Int> { timeline.entries.map((_, entry) => Int(entry.year)) }

expect years(sample()) == [1960, 1962, 1961, 1949]

test "a correction moves what's dated from that memory, and nothing else" {
  expect years(sample().with_correction("move", :in_year(1957), today)) == [1957, 1959, 1958, 1949]
  expect years(sample().with_correction("shop", after("school", 20), today))
    == [1960, 1969, 1968, 1949]
}

test "a memory can't be dated from itself, even through others" {
  dating = after(each("move", "shop", "fire"), each(-1, 0, 1))
  expect sample().with_correction("move", dating, today) fails Refusal.circular
}

test "a timeline with a circle in it can't be made at all" {
  var entries = Map<Text, Entry>()
  entries["hen"] = Entry { dating: after("egg", 0), year: 1950, depth: each(0, 1, 2) }
  entries["egg"] = Entry { dating: after("hen", 0), year: 1950, depth: 1 }
  expect not all_agree(entries)
}

test "a correction can't push another memory into the future" {
  expect years(sample().with_correction("move", :in_year(2025), today)) == [2025, 2027, 2026, 1949]
  expect sample().with_correction("move", :in_year(2026), today) fails Refusal.out_of_range("shop")
}

test "when an anchor goes, what was dated from it keeps its year and its own followers" {
  rest = sample().without("move")
  expect years(rest) == [1962, 1961, 1949]
  expect years(rest.with_correction("shop", :in_year(1970), today)) == [1970, 1969, 1949]
}

test "a month or a part of the present year is refused until it has begun" {
  (part, first_month) =
    each((Part.early, 1), (:january, 1), (:april, 4), (:mid, 5), (:late, 9), (:december, 12))
  for month in 1..=12 {
    day = time.Date { year: 2027, month, day: 1 }
    expect Timeline {}.with_new("fall", :in_part(2026, part), day) succeeds
    if month >= first_month {
      expect Timeline {}.with_new("fall", :in_part(2027, part), day) succeeds
    } else {
      expect Timeline {}.with_new("fall", :in_part(2027, part), day) fails Refusal.out_of_range(
        "fall"
      )
    }
  }
}

// ## A slow model, which keeps only the datings and follows each chain from its start

type Slot = Int where 0 <= it <= 4
type Gap = Int where -40 <= it <= 40
type Step = set_year(Slot, Gap) | set_anchor(Slot, Slot, Gap) | delete(Slot)

// This is none for a chain that's broken, or that goes round in a circle.
fn model_year(datings: Map<Text, Dating>, id: Str) -> Int? {
  var at = Text(id), total = 0
  for _ in 0..datings.size {
    match try datings.get(at) {
      :in_year(year) | :in_part(year, _) => return year + total
      :relative(offset) => {
        total += offset.years
        at = offset.anchor
      }
    }
  }

  none
}

fn model_after(datings: Map<Text, Dating>, id: Str, dating: Dating?) -> Map<Text, Dating> {
  var next = copy datings
  if dating is some(new_dating) {
    next[id] = new_dating
  } else {
    _ = next.swap_remove(id)
    for other, was in datings {
      if not (was is :relative(offset) and offset.anchor == id) { continue }
      next[other] = :in_year(model_year(datings, other) else panic("the model is sound"))
    }
  }

  is_sound = next.all((key, _) => model_year(next, key) is some(year) and 1800 <= year <= 2027)
  if is_sound { next } else { datings }
}

fn timeline_after(timeline: Timeline, id: Str, dating: Dating?) -> Timeline {
  wanted = dating else return timeline.without(id)
  if timeline.entries.has(id) { return timeline.with_correction(id, wanted, today) }
  timeline.with_new(id, wanted, today)
}

test "any run of changes gives the years that the model does" (steps: List<Step>) {
  var timeline = Timeline {}, datings = Map<Text, Dating>()
  for step in steps {
    (slot, dating): (Slot, Dating?) = match step {
      :set_year(changed, gap) => (changed, some(:in_year(1990 + gap)))
      :set_anchor(changed, anchor, gap) => (changed, some(after("{anchor}", gap)))
      :delete(changed) => (changed, none)
    }

    datings = model_after(datings, "{slot}", dating)
    timeline = timeline_after(timeline, "{slot}", dating) catch _ { copy timeline }
    expect timeline.entries.size == datings.size
    for id, entry in timeline.entries { expect model_year(datings, id) == Int(entry.year) }
  }
}
