// When each of one storyteller's memories happened. A memory is dated outright, or by its distance
// in years or months from another memory, which is called its anchor.
import time
import ../share/months { Date, Part }
import ../share/years { Year }

// A negative number is before the anchor.
pub type YearsApart = Int where -400 <= it <= 400
pub type MonthsApart = Int where -120 <= it <= 120

pub data Offset { anchor: Text, years: YearsApart, part: Part? = none }
pub data MonthOffset { anchor: Text, months: MonthsApart }
pub type Dating = in_year(Year) | in_part(Year, Part) | relative(Offset) | in_months(MonthOffset)

// `year` and `part` are what the dating comes to. `depth` is one more than the anchor's, so it
// falls all along a chain of anchors, and no chain can come back to where it began. `rank` orders
// the memories of one date.
pub data Entry { dating: Dating, year: Year, part: Part? = none, depth: Size, rank: Size = 0 }

// No code can make or save a Timeline with a circle in it, or with a date that disagrees with its
// anchor.
pub data Timeline { entries: Map<Text, Entry> = Map() }  // by memory
  where all_agree(entries)

pub type Refusal =
  | unknown_anchor
  | circular
  | out_of_range(id: Text)  // That memory would be too long ago, or in the future.
  | no_month(id: Text)      // That memory has no month to count from.
  | month_needed(id: Text)  // That memory is counted from a month that would be taken away.

fn all_agree(entries: Map<Text, Entry>) -> Bool {
  every _, entry in entries {
    match entry.dating {
      :in_year(year) => entry.year == year and entry.part is none
      :in_part(year, part) => entry.year == year and entry.part == part
      :relative(offset) => entries.get(offset.anchor) is some(anchor)
        and entry.year == anchor.year + offset.years
        and entry.part == offset.part
        and entry.depth - 1 == anchor.depth
      :in_months(offset) => entries.get(offset.anchor) is some(anchor)
        and months.month_of(anchor.part) is some(from)
        and months.month_of(entry.part) is some(to)
        and 12 * entry.year + to == 12 * anchor.year + from + offset.months
        and entry.depth - 1 == anchor.depth
    }
  }
}

pub fn Dating.anchor(self) -> Str? {
  match self {
    :in_year(_) | :in_part(_, _) => none
    :relative(offset) => offset.anchor
    :in_months(offset) => offset.anchor
  }
}

pub fn outright(year: Year, part: Part?) -> Dating {
  if part is some(it) { :in_part(year, it) } else { :in_year(year) }
}

pub fn Entry.date(self) -> Date { Date { year: @year, part: @part } }

// Memories go by this, and then by id. Only those that were saved before there were ranks can tie,
// and ids put them in the order that they were written.
pub fn Entry.order(self) -> (Int, Int, Int) { (@year, months.place_in_year(@part), @rank) }

pub fn Timeline.comes_before(self, id: Str, other: Str) -> Bool {
  @entries.get(id) is some(first)
    and @entries.get(other) is some(second)
    and (first.order(), id) < (second.order(), other)
}

fn Timeline.in_order(self) -> List<Text> {
  @entries.keys().sorted_by(id => (@entry(id).order(), copy id))
}

fn Timeline.next_rank(self) -> Size {
  claim every _, entry in @entries { entry.rank < result }

  (@entries.values().map(entry => entry.rank).max() else 0) + 1
}

pub fn Timeline.entry(self, id: Str) -> Entry {
  claim @entries.get(id) == result

  @entries.get(id) else panic("every memory has a date")
}

pub fn Timeline.years(self) -> List<Year> { @entries.values().map(entry => entry.year) }

// Whether `id` is `origin`, or is dated from it, directly or through others.
pub fn Timeline.moves_with(self, id: Str, origin: Str) -> Bool {
  claim terminates
  decreases @entries.get(id)?.depth else 0

  if id == origin { return true }

  // allow(deep-input): a chain is no longer than a memoir, which memories.stet limits.
  @entries.get(id)?.dating.anchor() is some(anchor) and @moves_with(anchor, origin)
}

// ## Changes

pub fn Timeline.with_new(self, id: Str, dating: Dating, today: time.Date) -> Timeline {
  require not @entries.has(id)
  claim succeeds == is_in_range(date_meant(self, dating), today)
  claim if succeeds { result.entries.get(id)?.dating == dating }
  claim if succeeds {
    every other: Text {
      other == id or result.entries.get(other) == @entries.get(other)
    }
  }

  // It goes last among those of its date.
  claim if succeeds {
    every other, entry in @entries {
      if entry.date() == result.entry(id).date() { result.comes_before(other, id) }
    }
  }

  var entries = copy @entries
  entries[id] = entry_for(@entries, id, dating, today, @next_rank())
  prove all_agree(entries)  // So the type's own test can't fail.
  Timeline { entries }
}

pub fn Timeline.with_correction(self, id: Str, dating: Dating, today: time.Date) -> Timeline {
  require @entries.has(id)
  claim if succeeds { result.entries.get(id)?.dating == dating }
  claim if succeeds {
    every other: Text { result.entries.has(other) == @entries.has(other) }
  }

  // Every other memory is dated as she said, which a Timeline's dates always agree with. Nothing
  // moves unless it's dated from this one.
  claim if succeeds {
    every other, was in @entries {
      result.entries.get(other) is some(now)
        and (other == id or now.dating == was.dating)
        and (@moves_with(other, id) or now == was)
    }
  }

  claim if succeeds { has_arrivals_last(self, result) }

  // It's refused only for an unknown anchor, a circle, or a memory that it would put out of range
  // or leave with no month to count from.
  claim succeeds
    == (not (dating.anchor() is some(anchor) and @moves_with(anchor, id))
      and every other, _ in @entries {
        if @moves_with(other, id) { is_in_range(date_after(self, id, dating, other), today) }
      })

  if dating.anchor() is some(anchor) and @moves_with(anchor, id) { fail Refusal.circular }
  var entries = copy @entries
  entries[id] = entry_for(entries, id, dating, today, @entry(id).rank)
  for other in @followers(id) {
    was = @entry(other)
    entries[other] = entry_for(entries, other, was.dating, today, was.rank) catch :no_month(_) {
      fail Refusal.month_needed(other)
    }
  }

  prove all_agree(entries)  // So the type's own test can't fail.
  Timeline { entries }.with_arrivals_last(self)
}

// Puts each memory whose date has changed last among those of its new date, in the order that they
// had before.
fn Timeline.with_arrivals_last(self, before: Timeline) -> Timeline {
  arrivals = before.in_order().filter(id => @entry(id).date() != before.entry(id).date())
  first_rank = before.next_rank()
  var entries = copy @entries
  for at, id in arrivals { entries[id].rank = first_rank + at }
  prove all_agree(entries)  // So the type's own test can't fail.
  Timeline { entries }
}

// Lists the other memories that are dated from this one, each after its own anchor.
fn Timeline.followers(self, id: Str) -> List<Text> {
  @in_order()
    .filter(other => other != id and @moves_with(other, id))
    .sorted_by(other => @entry(other).depth)
}

// Whether they have the same date, and `second` comes straight after `first`.
pub fn Timeline.can_swap(self, first: Str, second: Str) -> Bool {
  @comes_before(first, second)
    and @entry(first).date() == @entry(second).date()
    and not @entries.any((id, _) => @comes_before(first, id) and @comes_before(id, second))
}

pub fn Timeline.with_swap(self, first: Str, second: Str) -> Timeline {
  require @can_swap(first, second)
  claim is_swapped(self, result, first, second)

  // Ranks may tie, so it isn't enough to exchange them. `first` and the rest of its date make room.
  displaced = @entry(first)
  var entries = copy @entries
  for id, entry in @entries {
    if entry.date() == displaced.date() and not @comes_before(id, first) {
      entries[id].rank = if id == second { displaced.rank + 1 } else { entry.rank + 2 }
    }
  }

  prove all_agree(entries)  // So the type's own test can't fail.
  Timeline { entries }
}

// A memory that was dated from the one that goes takes the date that it had as its own.
pub fn Timeline.without(self, id: Str) -> Timeline {
  claim every other: Text {
    result.entries.get(other)?.date()
      == if other == id { none } else { @entries.get(other)?.date() }
  }

  claim every other, was in @entries {
    other == id or result.entries.get(other) == was.freed_from(id)
  }

  var entries = Map<Text, Entry>()
  for other, entry in @entries {
    invariant every key: Text {
      entries.get(key)
        == if key == id or _rest.has(key) {
          none
        } else {
          @entries.get(key).map(it => it.freed_from(id))
        }
    }

    if other != id { entries[other] = entry.freed_from(id) }
  }

  prove all_agree(entries)  // So the type's own test can't fail.
  Timeline { entries }
}

fn Entry.freed_from(self, anchor: Str) -> Entry {
  is_tied = @dating.anchor() == anchor
  Entry { ..self, dating: if is_tied { outright(@year, @part) } else { @dating } }
}

fn entry_for(
  entries: Map<Text, Entry>,
  id: Str,
  dating: Dating,
  today: time.Date,
  rank: Size,
) -> Entry {
  (date, depth): (Date, Int) = match dating {
    :in_year(year) => (Date { year }, 0)
    :in_part(year, part) => (Date { year, part }, 0)
    :relative(offset) => {
      anchor = entries.get(offset.anchor) else fail Refusal.unknown_anchor
      (Date { year: anchor.year + offset.years, part: offset.part }, anchor.depth + 1)
    }
    :in_months(offset) => {
      anchor = entries.get(offset.anchor) else fail Refusal.unknown_anchor
      counted = anchor.date().plus_months(offset.months) else fail Refusal.no_month(offset.anchor)
      (counted, anchor.depth + 1)
    }
  }

  Entry { dating, year: check_year(id, date, today), part: date.part, depth, rank }
}

// Returns the date's year, unless the date is too long ago or hasn't begun.
fn check_year(id: Str, date: Date, today: time.Date) -> Year {
  first_month = date.part?.first_month else 1
  if (date.year, first_month) > (Int(today.year), Int(today.month)) {
    fail Refusal.out_of_range(id)
  }

  Year.of(date.year) else fail Refusal.out_of_range(id)
}

// ## Proofs

// Of two memories with the same date, one that has just come to it follows one that had it already.
// Otherwise they're in the order that they were.
pub spec fn has_arrivals_last(before: Timeline, after: Timeline) -> Bool {
  every a, a_was in before.entries {
    every b, b_was in before.entries {
      if after.entries.get(a) is some(a_now)
          and after.entries.get(b) is some(b_now)
          and a_now.date() == b_now.date() {
        (a_moved, b_moved) = (a_now.date() != a_was.date(), b_now.date() != b_was.date())
        after.comes_before(a, b)
          == if a_moved == b_moved { before.comes_before(a, b) } else { b_moved }
      }
    }
  }
}

// Those two have changed places, and every other pair is in the order that it was. No date differs.
pub spec fn is_swapped(before: Timeline, after: Timeline, first: Str, second: Str) -> Bool {
  every a: Text {
    after.entries.get(a)?.dating == before.entries.get(a)?.dating
      and after.entries.get(a)?.date() == before.entries.get(a)?.date()
      and every b: Text {
        is_the_pair = (a == first and b == second) or (a == second and b == first)
        after.comes_before(a, b) == (before.comes_before(a, b) != is_the_pair)
      }
  }
}

// A year and a part of it, with no limit on the year.
spec data Meant { year: Int, part: Part? }

// This is none for an unknown anchor, or for months that are counted from a date with no month.
spec fn date_meant(timeline: Timeline, dating: Dating) -> Meant? {
  anchor = timeline.entries.get(dating.anchor() else "")
  comes_to(dating, anchor.map(it => Meant { year: it.year, part: it.part }))
}

spec fn comes_to(dating: Dating, anchor: Meant?) -> Meant? {
  match dating {
    :in_year(year) => Meant { year, part: none }
    :in_part(year, part) => Meant { year, part }
    :relative(offset) => Meant { year: (try anchor).year + offset.years, part: offset.part }
    :in_months(offset) => {
      from = try anchor
      total = 12 * from.year + (try months.month_of(from.part)) - 1 + offset.months
      Meant { year: total.floor_div(12), part: months.month_numbered(total.floor_mod(12) + 1) }
    }
  }
}

// What `other`, which moves with `id`, would come to if `id` were given this dating.
spec fn date_after(timeline: Timeline, id: Str, dating: Dating, other: Str) -> Meant? {
  decreases timeline.entries.get(other)?.depth else 0

  if other == id { return date_meant(timeline, dating) }
  said = (try timeline.entries.get(other)).dating
  comes_to(said, date_after(timeline, id, dating, try said.anchor()))
}

spec fn is_in_range(date: Meant?, today: time.Date) -> Bool {
  Meant { year, part } = date else return false
  1800 <= year <= min(today.year, 2200)
    and if year == today.year {
      match part {
        some(:mid) => today.month >= 5
        some(:late) => today.month >= 9
        else => today.month >= (months.month_of(part) else 1)
      }
    }
}

// In any Timeline, a memory's anchor isn't that memory, and isn't dated from it.
pub proof fn nothing_is_dated_from_itself(timeline: Timeline, id: Str) {
  claim if timeline.entries.get(id)?.dating.anchor() is some(anchor) {
    not timeline.moves_with(anchor, id)
  }

  if timeline.entries.get(id)?.dating.anchor() is some(anchor) {
    followers_are_deeper(timeline, anchor, id)
  }
}

proof fn followers_are_deeper(timeline: Timeline, id: Str, origin: Str) {
  claim if id != origin and timeline.moves_with(id, origin) {
    timeline.entries.get(id) is some(follower)
      and timeline.entries.get(origin) is some(leader)
      and follower.depth > leader.depth
  }

  decreases timeline.entries.get(id)?.depth else 0

  if timeline.entries.get(id)?.dating.anchor() is some(anchor) {
    followers_are_deeper(timeline, anchor, origin)
  }
}
