// When each of one storyteller's memories happened. A memory is dated by a year, or by its distance
// from another memory, which is called its anchor.
import time
import ../share/months { Date, Part }
import ../share/years { Year }

pub type YearsApart = Int where -400 <= it <= 400  // A negative number is before the anchor.
pub data Offset { anchor: Text, years: YearsApart, part: Part? = none }
pub type Dating = in_year(Year) | in_part(Year, Part) | relative(Offset)

// `year` and `part` are what the dating comes to. `depth` is one more than the anchor's, so it
// falls all along a chain of anchors, and no chain can come back to where it began.
pub data Entry { dating: Dating, year: Year, part: Part? = none, depth: Size }

// No code can make or save a Timeline with a circle in it, or with a date that disagrees with its
// anchor.
pub data Timeline { entries: Map<Text, Entry> = Map() }  // by memory
  where all_agree(entries)

pub type Refusal =
  | unknown_anchor
  | circular
  | out_of_range(id: Text)  // That memory would be too long ago, or in the future.

fn all_agree(entries: Map<Text, Entry>) -> Bool {
  every _, entry in entries {
    match entry.dating {
      :in_year(year) => entry.year == year and entry.part is none
      :in_part(year, part) => entry.year == year and entry.part == part
      :relative(offset) => entries.get(offset.anchor) is some(anchor)
        and entry.year == anchor.year + offset.years
        and entry.part == offset.part
        and entry.depth - 1 == anchor.depth
    }
  }
}

pub fn outright(year: Year, part: Part?) -> Dating {
  if part is some(it) { :in_part(year, it) } else { :in_year(year) }
}

pub fn Entry.date(self) -> Date { Date { year: @year, part: @part } }

// Memories go by this, and then by id, which is the order that they were written in.
pub fn Entry.order(self) -> (Int, Int) { (@year, months.place_in_year(@part)) }

pub fn Timeline.entry(self, id: Str) -> Entry {
  claim @entries.get(id) == result

  @entries.get(id) else panic("every memory has a date")
}

pub fn Timeline.years(self) -> List<Year> { @entries.values().map(entry => entry.year) }

// Whether `id` is `origin`, or is dated from it, directly or through others.
pub fn Timeline.moves_with(self, id: Str, origin: Str) -> Bool {
  claim terminates
  decreases @entries.get(id)?.depth else 0

  if id == origin { return true }

  // allow(deep-input): a chain is no longer than a memoir, which memories.stet limits.
  @entries.get(id)?.dating is some(:relative(offset)) and @moves_with(offset.anchor, origin)
}

// ## Changes

pub fn Timeline.with_new(self, id: Str, dating: Dating, today: time.Date) -> Timeline {
  require not @entries.has(id)
  claim succeeds
    == (date_meant(self, dating) is some((year, part)) and is_in_range(year, part, today))
  claim if succeeds { result.entries.get(id)?.dating == dating }
  claim if succeeds {
    every other: Text {
      other == id or result.entries.get(other) == @entries.get(other)
    }
  }

  var entries = copy @entries
  entries[id] = @entry_for(id, dating, today)
  prove all_agree(entries)  // So the type's own test can't fail.
  Timeline { entries }
}

pub fn Timeline.with_correction(self, id: Str, dating: Dating, today: time.Date) -> Timeline {
  require @entries.has(id)
  claim if succeeds { result.entries.get(id)?.dating == dating }
  claim if succeeds {
    every other: Text { result.entries.has(other) == @entries.has(other) }
  }

  // Whatever is dated from this memory moves as far as it does, and nothing else moves.
  claim if succeeds {
    every other, was in @entries {
      result.entries.get(other) is some(now)
        and (other == id or (now.dating, now.part) == (was.dating, was.part))
        and now.year - was.year
          == if @moves_with(other, id) { result.entry(id).year - @entry(id).year } else { 0 }
    }
  }

  // It's refused only for an unknown anchor, a circle, or a memory that it would put out of range.
  claim succeeds
    == (date_meant(self, dating) is some((year, part))
      and not (dating is :relative(offset) and @moves_with(offset.anchor, id))
      and every other, was in @entries {
        if @moves_with(other, id) {
          is_in_range(
            was.year + year - @entry(id).year,
            if other == id { part } else { was.part },
            today,
          )
        }
      })

  if dating is :relative(offset) and @moves_with(offset.anchor, id) { fail Refusal.circular }
  (before, after) = (@entry(id), @entry_for(id, dating, today))
  (years, levels) = (after.year - before.year, after.depth - before.depth)

  var entries = copy @entries
  for other, entry in @entries {
    invariant every key: Text { entries.has(key) == @entries.has(key) }
    invariant every key, was in @entries {
      entries.get(key) is some(now)
        and if not _rest.has(key) and key != id and @moves_with(key, id) {
          now.dating == was.dating
            and now.year == was.year + years
            and now.part == was.part
            and is_in_range(now.year, now.part, today)
            and now.depth == was.depth + levels
        } else {
          now == was
        }
    }

    if other == id or not @moves_with(other, id) { continue }
    year = check_year(other, Date { year: entry.year + years, part: entry.part }, today)
    entries[other] = Entry { ..entry, year, depth: entry.depth + levels }
  }

  entries[id] = after
  prove all_agree(entries)  // So the type's own test can't fail.
  Timeline { entries }
}

// A memory that was dated from the one that goes takes the date that it had as its own.
pub fn Timeline.without(self, id: Str) -> Timeline {
  claim every other: Text {
    result.entries.get(other)?.date()
      == if other == id { none } else { @entries.get(other)?.date() }
  }

  claim every other, was in @entries {
    other == id or result.entries.get(other) == was.freed_from(id)
  }

  var entries = Map<Text, Entry>()
  for other, entry in @entries {
    invariant every key: Text {
      entries.get(key)
        == if key == id or _rest.has(key) {
          none
        } else {
          @entries.get(key).map(it => it.freed_from(id))
        }
    }

    if other != id { entries[other] = entry.freed_from(id) }
  }

  prove all_agree(entries)  // So the type's own test can't fail.
  Timeline { entries }
}

fn Entry.freed_from(self, anchor: Str) -> Entry {
  is_tied = @dating is :relative(offset) and offset.anchor == anchor
  Entry { ..self, dating: if is_tied { outright(@year, @part) } else { @dating } }
}

fn Timeline.entry_for(self, id: Str, dating: Dating, today: time.Date) -> Entry {
  (date, depth): (Date, Int) = match dating {
    :in_year(year) => (Date { year }, 0)
    :in_part(year, part) => (Date { year, part }, 0)
    :relative(offset) => {
      anchor = @entries.get(offset.anchor) else fail Refusal.unknown_anchor
      (Date { year: anchor.year + offset.years, part: offset.part }, anchor.depth + 1)
    }
  }

  Entry { dating, year: check_year(id, date, today), part: date.part, depth }
}

// Returns the date's year, unless the date is too long ago or hasn't begun.
fn check_year(id: Str, date: Date, today: time.Date) -> Year {
  first_month = date.part?.first_month else 1
  if (date.year, first_month) > (Int(today.year), Int(today.month)) {
    fail Refusal.out_of_range(id)
  }

  Year.of(date.year) else fail Refusal.out_of_range(id)
}

// ## Proofs

spec fn date_meant(timeline: Timeline, dating: Dating) -> (Int, Part?)? {
  match dating {
    :in_year(year) => (year, none)
    :in_part(year, part) => (year, part)
    :relative(offset) =>
      ((try timeline.entries.get(offset.anchor)).year + offset.years, offset.part)
  }
}

spec fn is_in_range(year: Int, part: Part?, today: time.Date) -> Bool {
  1800 <= year <= min(today.year, 2200)
    and if year == today.year {
      match part {
        some(:mid) => today.month >= 5
        some(:late) => today.month >= 9
        else => today.month >= (months.month_of(part) else 1)
      }
    }
}

// In any Timeline, a memory's anchor isn't that memory, and isn't dated from it.
pub proof fn nothing_is_dated_from_itself(timeline: Timeline, id: Str) {
  claim if timeline.entries.get(id)?.dating is some(:relative(offset)) {
    not timeline.moves_with(offset.anchor, id)
  }

  if timeline.entries.get(id)?.dating is some(:relative(offset)) {
    followers_are_deeper(timeline, offset.anchor, id)
  }
}

proof fn followers_are_deeper(timeline: Timeline, id: Str, origin: Str) {
  claim if id != origin and timeline.moves_with(id, origin) {
    timeline.entries.get(id) is some(follower)
      and timeline.entries.get(origin) is some(leader)
      and follower.depth > leader.depth
  }

  decreases timeline.entries.get(id)?.depth else 0

  if timeline.entries.get(id)?.dating is some(:relative(offset)) {
    followers_are_deeper(timeline, offset.anchor, origin)
  }
}
