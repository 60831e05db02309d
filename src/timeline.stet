// When each of one storyteller's memories happened. A memory is dated outright, or by its distance
// in years or months from another memory, which is called its anchor.
part timeline_proofs

import time
import ../share/months { Date, Part }
import ../share/years { Year }

// A negative number is before the anchor.
pub type YearsApart = Int where -400 <= it <= 400
pub type MonthsApart = Int where -120 <= it <= 120

pub data Offset { anchor: Text, years: YearsApart, part: Part? = none }
pub data MonthOffset { anchor: Text, months: MonthsApart }
pub type Dating = in_year(Year) | in_part(Year, Part) | relative(Offset) | in_months(MonthOffset)

// `year` and `part` are what the dating comes to. `depth` is one more than the anchor's, so it
// falls all along a chain of anchors, and no chain can come back to where it began. `rank` orders
// the memories of one date.
pub data Entry { dating: Dating, year: Year, part: Part? = none, depth: Size, rank: Size = 0 }

// No code can make or save a Timeline with a circle in it, or with a date that disagrees with its
// anchor.
pub data Timeline { entries: Map<Text, Entry> = Map() }  // by memory
  where all_agree(entries)

pub type Refusal =
  | unknown_anchor
  | circular
  | out_of_range(id: Text)  // That memory would be too long ago, or in the future.
  | no_month(id: Text)      // That memory has no month to count from.
  | month_needed(id: Text)  // That memory is counted from a month that would be taken away.

fn all_agree(entries: Map<Text, Entry>) -> Bool {
  every _, entry in entries {
    match entry.dating {
      :in_year(year) => entry.year == year and entry.part is none
      :in_part(year, part) => entry.year == year and entry.part == part
      :relative(offset) => entries.get(offset.anchor) is some(anchor)
        and entry.year == anchor.year + offset.years
        and entry.part == offset.part
        and entry.depth - 1 == anchor.depth
      :in_months(offset) => entries.get(offset.anchor) is some(anchor)
        and months.month_of(anchor.part) is some(from)
        and months.month_of(entry.part) is some(to)
        and 12 * entry.year + to == 12 * anchor.year + from + offset.months
        and entry.depth - 1 == anchor.depth
    }
  }
}

pub fn Dating.anchor(self) -> Str? {
  match self {
    :in_year(_) | :in_part(_, _) => none
    :relative(offset) => offset.anchor
    :in_months(offset) => offset.anchor
  }
}

pub fn outright(year: Year, part: Part?) -> Dating {
  if part is some(it) { :in_part(year, it) } else { :in_year(year) }
}

pub fn Entry.date(self) -> Date { Date { year: @year, part: @part } }

// Memories go by this, and then by id. Only those that were saved before there were ranks can tie,
// and ids put them in the order that they were written.
pub fn Entry.order(self) -> (Int, Int, Int) { (@year, months.place_in_year(@part), @rank) }

pub fn Timeline.comes_before(self, id: Str, other: Str) -> Bool {
  @entries.get(id) is some(first)
    and @entries.get(other) is some(second)
    and (first.order(), id) < (second.order(), other)
}

fn Timeline.in_order(self) -> List<Text> {
  claim every id: Text { result.has(id) == @entries.has(id) }
  claim every j in 0..result.size {
    every i in 0..j { @comes_before(result[i], result[j]) }
  }

  @entries.keys().sorted_by(id => (@entry(id).order(), copy id))
}

fn Timeline.next_rank(self) -> Size {
  claim every _, entry in @entries { entry.rank < result }

  (@entries.values().map(entry => entry.rank).max() else 0) + 1
}

pub fn Timeline.entry(self, id: Str) -> Entry {
  claim @entries.get(id) == result

  @entries.get(id) else panic("every memory has a date")
}

pub fn Timeline.years(self) -> List<Year> { @entries.values().map(entry => entry.year) }

// Whether `id` is `origin`, or is dated from it, directly or through others.
pub fn Timeline.moves_with(self, id: Str, origin: Str) -> Bool {
  claim terminates
  decreases @entries.get(id)?.depth else 0

  if id == origin { return true }

  // allow(deep-input): a chain is no longer than a memoir, which memories.stet limits.
  @entries.get(id)?.dating.anchor() is some(anchor) and @moves_with(anchor, origin)
}

// ## Changes

pub fn Timeline.with_new(self, id: Str, dating: Dating, today: time.Date) -> Timeline {
  require not @entries.has(id)
  claim succeeds == is_in_range(date_meant(self, dating), today)
  claim if succeeds { result.entries.get(id)?.dating == dating }
  claim if succeeds {
    every other: Text {
      other == id or result.entries.get(other) == @entries.get(other)
    }
  }

  // It goes last among those of its date.
  claim if succeeds {
    every other, entry in @entries {
      if entry.date() == result.entry(id).date() { result.comes_before(other, id) }
    }
  }

  var entries = copy @entries
  entries[id] = entry_for(@entries, id, dating, today, @next_rank())
  prove all_agree(entries)  // So the type's own test can't fail.
  Timeline { entries }
}

pub fn Timeline.with_correction(self, id: Str, dating: Dating, today: time.Date) -> Timeline {
  require @entries.has(id)
  claim if succeeds {
    is_redated(self, result, id, dating) and has_arrivals_last(self, result)
  }

  claim succeeds == can_redate(self, id, dating, today)

  @redated(id, dating, today).with_arrivals_last(self)
}

// Works out the new dates, and leaves the ranks as they are.
fn Timeline.redated(self, id: Str, dating: Dating, today: time.Date) -> Timeline {
  require @entries.has(id)
  claim if succeeds {
    is_redated(self, result, id, dating) and has_same_ranks(self, result)
  }

  claim succeeds == can_redate(self, id, dating, today)

  if dating.anchor() is some(anchor) and @moves_with(anchor, id) { fail Refusal.circular }
  var entries = copy @entries
  entries[id] = entry_for(entries, id, dating, today, @entry(id).rank)
  spec levels = entries[id].depth - @entry(id).depth
  followers = @followers(id)
  for done, other in followers {
    invariant every key: Text { entries.has(key) == @entries.has(key) }
    invariant every key, was in @entries {
      entries.get(key) is some(now)
        and if key == id or followers[..done].has(key) {
          now.dating == (if key == id { dating } else { was.dating })
            and now.rank == was.rank
            and now.depth == was.depth + levels
            and date_after(self, id, dating, key) == meant_by(now)
            and is_in_range(meant_by(now), today)
        } else {
          now == was
        }
    }

    was = @entry(other)
    spec counted_from = was.dating.anchor() else ""
    prove was.dating.anchor() is not none and @entries.get(counted_from)?.depth == was.depth - 1
    prove counted_from == id or followers.has(counted_from)
    prove every later in done..followers.size { followers[later] != counted_from }
    prove counted_from == id or followers[..done].has(counted_from)
    prove date_after(self, id, dating, other)
      == comes_to(was.dating, meant_by(entries[counted_from]))
    prove @entries.has(other) and @moves_with(other, id)
    prove if can_redate(self, id, dating, today) {
      is_in_range(date_after(self, id, dating, other), today)
    }

    entries[other] = entry_for(entries, other, was.dating, today, was.rank) catch :no_month(_) {
      fail Refusal.month_needed(other)
    }
  }

  prove every key, was in @entries {
    entries.get(key) is some(now)
      and if @moves_with(key, id) {
        date_after(self, id, dating, key) == meant_by(now)
      } else {
        now == was
      }
  }

  prove every key, now in entries { follows_anchor(entries, now) } by {
    worked_out_follows(self, entries, id, dating, levels, key)
  }

  proof following_is_agreeing(entries)
  prove all_agree(entries)  // So the type's own test can't fail.
  Timeline { entries }
}

// Puts each memory whose date has changed last among those of its new date, in the order that they
// had before.
fn Timeline.with_arrivals_last(self, before: Timeline) -> Timeline {
  proved require has_same_ranks(before, self)
  claim has_arrivals_last(before, result)
  claim every id: Text { result.entries.has(id) == @entries.has(id) }
  claim every id, entry in @entries {
    result.entries.get(id) is some(now)
      and now == Entry { ..entry, rank: now.rank }
      and if entry.date() == before.entry(id).date() { now.rank == entry.rank }
  }

  arrivals = before.in_order().filter(id => @entry(id).date() != before.entry(id).date())
  first_rank = before.next_rank()
  prove every j in 0..arrivals.size {
    every i in 0..j { before.comes_before(arrivals[i], arrivals[j]) }
  }

  var entries = copy @entries
  for done, id in arrivals {
    invariant every key: Text { entries.has(key) == @entries.has(key) }
    invariant every key, was in @entries {
      entries.get(key) is some(now)
        and now == Entry { ..was, rank: now.rank }
        and if arrivals[..done].has(key) {
          first_rank <= now.rank < first_rank + done and arrivals[now.rank - first_rank] == key
        } else {
          now.rank == was.rank
        }
    }

    entries[id].rank = first_rank + done
  }

  prove every a in arrivals {
    every b in arrivals {
      (entries[a].rank < entries[b].rank) == before.comes_before(a, b)
        and (a == b or entries[a].rank != entries[b].rank)
    }
  }

  prove all_agree(entries)  // So the type's own test can't fail.
  Timeline { entries }
}

// Lists the other memories that are dated from this one, each after its own anchor.
fn Timeline.followers(self, id: Str) -> List<Text> {
  claim every other: Text {
    result.has(other) == (@entries.has(other) and other != id and @moves_with(other, id))
  }

  claim every j in 0..result.size {
    every i in 0..j { @entry(result[i]).depth <= @entry(result[j]).depth }
  }

  @in_order()
    .filter(other => other != id and @moves_with(other, id))
    .sorted_by(other => @entry(other).depth)
}

// Whether they have the same date, and `second` comes straight after `first`.
pub fn Timeline.can_swap(self, first: Str, second: Str) -> Bool {
  @comes_before(first, second)
    and @entry(first).date() == @entry(second).date()
    and not @entries.any((id, _) => @comes_before(first, id) and @comes_before(id, second))
}

pub fn Timeline.with_swap(self, first: Str, second: Str) -> Timeline {
  require @can_swap(first, second)
  claim is_swapped(self, result, first, second)

  // Ranks may tie, so it isn't enough to exchange them. `first` and the rest of its date make room.
  displaced = @entry(first)
  var entries = copy @entries
  for id, entry in @entries {
    invariant every key: Text { entries.has(key) == @entries.has(key) }
    invariant every key, was in @entries {
      entries.get(key) is some(now)
        and now == Entry { ..was, rank: now.rank }
        and now.rank
          == if _rest.has(key) or was.date() != displaced.date() or @comes_before(key, first) {
            was.rank
          } else if key == second {
            displaced.rank + 1
          } else {
            was.rank + 2
          }
    }

    if entry.date() == displaced.date() and not @comes_before(id, first) {
      entries[id].rank = if id == second { displaced.rank + 1 } else { entry.rank + 2 }
    }
  }

  prove all_agree(entries)  // So the type's own test can't fail.
  Timeline { entries }
}

// A memory that was dated from the one that goes takes the date that it had as its own.
pub fn Timeline.without(self, id: Str) -> Timeline {
  claim every other: Text {
    result.entries.get(other)?.date()
      == if other == id { none } else { @entries.get(other)?.date() }
  }

  claim every other, was in @entries {
    other == id or result.entries.get(other) == was.freed_from(id)
  }

  var entries = Map<Text, Entry>()
  for other, entry in @entries {
    invariant every key: Text {
      entries.get(key)
        == if key == id or _rest.has(key) {
          none
        } else {
          @entries.get(key).map(it => it.freed_from(id))
        }
    }

    if other != id { entries[other] = entry.freed_from(id) }
  }

  prove all_agree(entries)  // So the type's own test can't fail.
  Timeline { entries }
}

fn Entry.freed_from(self, anchor: Str) -> Entry {
  is_tied = @dating.anchor() == anchor
  Entry { ..self, dating: if is_tied { outright(@year, @part) } else { @dating } }
}

fn entry_for(
  entries: Map<Text, Entry>,
  id: Str,
  dating: Dating,
  today: time.Date,
  rank: Size,
) -> Entry {
  spec counted_from = entries.get(dating.anchor() else "")
  spec meant = comes_to(dating, counted_from.map(it => meant_by(it)))
  claim succeeds == is_in_range(meant, today)
  claim if succeeds {
    (result.dating, result.rank) == (dating, rank)
      and meant == meant_by(result)
      and if dating.anchor() is not none { counted_from?.depth == result.depth - 1 }
  }

  (date, depth): (Date, Int) = match dating {
    :in_year(year) => (Date { year }, 0)
    :in_part(year, part) => (Date { year, part }, 0)
    :relative(offset) => {
      anchor = entries.get(offset.anchor) else fail Refusal.unknown_anchor
      (Date { year: anchor.year + offset.years, part: offset.part }, anchor.depth + 1)
    }
    :in_months(offset) => {
      anchor = entries.get(offset.anchor) else fail Refusal.unknown_anchor
      counted = anchor.date().plus_months(offset.months) else fail Refusal.no_month(offset.anchor)
      (counted, anchor.depth + 1)
    }
  }

  Entry { dating, year: check_year(id, date, today), part: date.part, depth, rank }
}

// Returns the date's year, unless the date is too long ago or hasn't begun.
fn check_year(id: Str, date: Date, today: time.Date) -> Year {
  first_month = date.part?.first_month else 1
  if (date.year, first_month) > (Int(today.year), Int(today.month)) {
    fail Refusal.out_of_range(id)
  }

  Year.of(date.year) else fail Refusal.out_of_range(id)
}
