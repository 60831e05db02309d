// When each of one storyteller's memories happened. A memory is dated by a year, or by its distance
// from another memory, which is called its anchor.
import ../share/years { Year }

pub type YearsApart = Int where -400 <= it <= 400  // A negative number is before the anchor.
pub data Offset { anchor: Text, years: YearsApart }
pub type Dating = in_year(Year) | relative(Offset)

// `year` is what the dating comes to. `depth` is one more than the anchor's, so it falls all along
// a chain of anchors, and no chain can come back to where it began.
pub data Entry { dating: Dating, year: Year, depth: Size }

// No code can make or save a Timeline with a circle in it, or with a year that's out of date.
pub data Timeline { entries: Map<Text, Entry> = Map() }  // by memory
  where all_agree(entries)

pub type Refusal =
  | unknown_anchor
  | circular
  | out_of_range(id: Text)  // That memory would be too long ago, or in the future.

fn all_agree(entries: Map<Text, Entry>) -> Bool {
  every _, entry in entries {
    match entry.dating {
      :in_year(year) => entry.year == year
      :relative(offset) => entries.get(offset.anchor) is some(anchor)
        and entry.year == anchor.year + offset.years
        and entry.depth - 1 == anchor.depth
    }
  }
}

pub fn Timeline.entry(self, id: Str) -> Entry {
  claim @entries.get(id) == result

  @entries.get(id) else panic("every memory has a date")
}

pub fn Timeline.years(self) -> List<Year> { @entries.values().map(entry => entry.year) }

// Whether `id` is `origin`, or is dated from it, directly or through others.
pub fn Timeline.moves_with(self, id: Str, origin: Str) -> Bool {
  claim terminates
  decreases @entries.get(id)?.depth else 0

  if id == origin { return true }

  // allow(deep-input): a chain is no longer than a memoir, which memories.stet limits.
  @entries.get(id)?.dating is some(:relative(offset)) and @moves_with(offset.anchor, origin)
}

// ## Changes

pub fn Timeline.with_new(self, id: Str, dating: Dating, this_year: Int) -> Timeline {
  require not @entries.has(id)
  claim succeeds
    == (year_meant(self, dating) is some(year) and 1800 <= year <= min(this_year, 2200))
  claim if succeeds { result.entries.get(id)?.dating == dating }
  claim if succeeds {
    every other: Text {
      other == id or result.entries.get(other) == @entries.get(other)
    }
  }

  var entries = copy @entries
  entries[id] = @entry_for(id, dating, this_year)
  prove all_agree(entries)  // So the type's own test can't fail.
  Timeline { entries }
}

pub fn Timeline.with_correction(self, id: Str, dating: Dating, this_year: Int) -> Timeline {
  require @entries.has(id)
  claim if succeeds { result.entries.get(id)?.dating == dating }
  claim if succeeds {
    every other: Text { result.entries.has(other) == @entries.has(other) }
  }

  // Whatever is dated from this memory moves as far as it does, and nothing else moves.
  claim if succeeds {
    every other, was in @entries {
      result.entries.get(other) is some(now)
        and (other == id or now.dating == was.dating)
        and now.year - was.year
          == if @moves_with(other, id) { result.entry(id).year - @entry(id).year } else { 0 }
    }
  }

  // It's refused only for an unknown anchor, a circle, or a memory that it would put out of range.
  claim succeeds
    == (year_meant(self, dating) is some(year)
      and not (dating is :relative(offset) and @moves_with(offset.anchor, id))
      and every other, was in @entries {
        if @moves_with(other, id) {
          1800 <= was.year + year - @entry(id).year <= min(this_year, 2200)
        }
      })

  if dating is :relative(offset) and @moves_with(offset.anchor, id) { fail Refusal.circular }
  (before, after) = (@entry(id), @entry_for(id, dating, this_year))
  (years, levels) = (after.year - before.year, after.depth - before.depth)

  var entries = copy @entries
  for other, entry in @entries {
    invariant every key: Text { entries.has(key) == @entries.has(key) }
    invariant every key, was in @entries {
      entries.get(key) is some(now)
        and if not _rest.has(key) and key != id and @moves_with(key, id) {
          now.dating == was.dating
            and now.year == was.year + years
            and now.year <= this_year
            and now.depth == was.depth + levels
        } else {
          now == was
        }
    }

    if other == id or not @moves_with(other, id) { continue }
    year = check_year(other, entry.year + years, this_year)
    entries[other] = Entry { dating: entry.dating, year, depth: entry.depth + levels }
  }

  entries[id] = after
  prove all_agree(entries)  // So the type's own test can't fail.
  Timeline { entries }
}

// A memory that was dated from the one that goes takes the year that it had as its own.
pub fn Timeline.without(self, id: Str) -> Timeline {
  claim every other: Text {
    result.entries.get(other)?.year == if other == id { none } else { @entries.get(other)?.year }
  }

  claim every other, was in @entries {
    other == id or result.entries.get(other) == was.freed_from(id)
  }

  var entries = Map<Text, Entry>()
  for other, entry in @entries {
    invariant every key: Text {
      entries.get(key)
        == if key == id or _rest.has(key) {
          none
        } else {
          @entries.get(key).map(it => it.freed_from(id))
        }
    }

    if other != id { entries[other] = entry.freed_from(id) }
  }

  prove all_agree(entries)  // So the type's own test can't fail.
  Timeline { entries }
}

fn Entry.freed_from(self, anchor: Str) -> Entry {
  is_tied = @dating is :relative(offset) and offset.anchor == anchor
  Entry { ..self, dating: if is_tied { :in_year(@year) } else { @dating } }
}

fn Timeline.entry_for(self, id: Str, dating: Dating, this_year: Int) -> Entry {
  match dating {
    :in_year(year) => Entry { dating, year: check_year(id, year, this_year), depth: 0 }
    :relative(offset) => {
      anchor = @entries.get(offset.anchor) else fail Refusal.unknown_anchor
      year = check_year(id, anchor.year + offset.years, this_year)
      Entry { dating, year, depth: anchor.depth + 1 }
    }
  }
}

fn check_year(id: Str, year: Int, this_year: Int) -> Year {
  if year > this_year { fail Refusal.out_of_range(id) }
  Year.of(year) else fail Refusal.out_of_range(id)
}

// ## Proofs

spec fn year_meant(timeline: Timeline, dating: Dating) -> Int? {
  match dating {
    :in_year(year) => year
    :relative(offset) => (try timeline.entries.get(offset.anchor)).year + offset.years
  }
}

// In any Timeline, a memory's anchor isn't that memory, and isn't dated from it.
pub proof fn nothing_is_dated_from_itself(timeline: Timeline, id: Str) {
  claim if timeline.entries.get(id)?.dating is some(:relative(offset)) {
    not timeline.moves_with(offset.anchor, id)
  }

  if timeline.entries.get(id)?.dating is some(:relative(offset)) {
    followers_are_deeper(timeline, offset.anchor, id)
  }
}

proof fn followers_are_deeper(timeline: Timeline, id: Str, origin: Str) {
  claim if id != origin and timeline.moves_with(id, origin) {
    timeline.entries.get(id) is some(follower)
      and timeline.entries.get(origin) is some(leader)
      and follower.depth > leader.depth
  }

  decreases timeline.entries.get(id)?.depth else 0

  if timeline.entries.get(id)?.dating is some(:relative(offset)) {
    followers_are_deeper(timeline, offset.anchor, origin)
  }
}
