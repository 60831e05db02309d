// What the claims on a Timeline's changes mean, and the lemmas behind them. None of this is run.
part of timeline

// That memory has the new dating. Every other is dated as she said, which a Timeline's dates always
// agree with, and is untouched unless it's dated from that one.
spec fn is_redated(before: Timeline, after: Timeline, id: Str, dating: Dating) -> Bool {
  (every other: Text { after.entries.has(other) == before.entries.has(other) })
    and after.entries.get(id)?.dating == dating
    and every other, was in before.entries {
      after.entries.get(other) is some(now)
        and (other == id or now.dating == was.dating)
        and (before.moves_with(other, id) or now == was)
    }
}

// A correction is refused only for an unknown anchor, a circle, or a memory that it would put out
// of range or leave with no month to count from.
spec fn can_redate(timeline: Timeline, id: Str, dating: Dating, today: time.Date) -> Bool {
  not (dating.anchor() is some(anchor) and timeline.moves_with(anchor, id))
    and every other, _ in timeline.entries {
      if timeline.moves_with(other, id) {
        is_in_range(date_after(timeline, id, dating, other), today)
      }
    }
}

spec fn has_same_ranks(before: Timeline, after: Timeline) -> Bool {
  every id: Text { after.entries.get(id)?.rank == before.entries.get(id)?.rank }
}

// Of two memories with the same date, one that has just come to it follows one that had it already.
// Otherwise they're in the order that they were.
pub spec fn has_arrivals_last(before: Timeline, after: Timeline) -> Bool {
  every a, a_was in before.entries {
    every b, b_was in before.entries {
      if after.entries.get(a) is some(a_now)
          and after.entries.get(b) is some(b_now)
          and a_now.date() == b_now.date() {
        (a_moved, b_moved) = (a_now.date() != a_was.date(), b_now.date() != b_was.date())
        after.comes_before(a, b)
          == if a_moved == b_moved { before.comes_before(a, b) } else { b_moved }
      }
    }
  }
}

// Those two have changed places, and every other pair is in the order that it was. No date differs.
pub spec fn is_swapped(before: Timeline, after: Timeline, first: Str, second: Str) -> Bool {
  every a: Text {
    after.entries.get(a)?.dating == before.entries.get(a)?.dating
      and after.entries.get(a)?.date() == before.entries.get(a)?.date()
      and every b: Text {
        is_the_pair = (a == first and b == second) or (a == second and b == first)
        after.comes_before(a, b) == (before.comes_before(a, b) != is_the_pair)
      }
  }
}

// A year and a part of it, with no limit on the year.
spec data Meant { year: Int, part: Part? }

spec fn meant_by(entry: Entry) -> Meant { Meant { year: entry.year, part: entry.part } }

// This is none for an unknown anchor, or for months that are counted from a date with no month.
spec fn date_meant(timeline: Timeline, dating: Dating) -> Meant? {
  anchor = timeline.entries.get(dating.anchor() else "")
  comes_to(dating, anchor.map(it => meant_by(it)))
}

spec fn comes_to(dating: Dating, anchor: Meant?) -> Meant? {
  match dating {
    :in_year(year) => Meant { year, part: none }
    :in_part(year, part) => Meant { year, part }
    :relative(offset) => Meant { year: (try anchor).year + offset.years, part: offset.part }
    :in_months(offset) => {
      from = try anchor
      total = 12 * from.year + (try months.month_of(from.part)) - 1 + offset.months
      Meant { year: total.floor_div(12), part: months.month_numbered(total.floor_mod(12) + 1) }
    }
  }
}

// What `other`, which moves with `id`, would come to if `id` were given this dating.
spec fn date_after(timeline: Timeline, id: Str, dating: Dating, other: Str) -> Meant? {
  decreases timeline.entries.get(other)?.depth else 0

  if other == id { return date_meant(timeline, dating) }
  said = (try timeline.entries.get(other)).dating
  comes_to(said, date_after(timeline, id, dating, try said.anchor()))
}

spec fn is_in_range(date: Meant?, today: time.Date) -> Bool {
  Meant { year, part } = date else return false
  1800 <= year <= min(today.year, 2200)
    and if year == today.year {
      match part {
        some(:mid) => today.month >= 5
        some(:late) => today.month >= 9
        else => today.month >= (months.month_of(part) else 1)
      }
    }
}

spec fn follows_anchor(entries: Map<Text, Entry>, entry: Entry) -> Bool {
  anchor_id = entry.dating.anchor() else return comes_to(entry.dating, none) == meant_by(entry)
  entries.get(anchor_id) is some(anchor)
    and comes_to(entry.dating, meant_by(anchor)) == meant_by(entry)
    and entry.depth - 1 == anchor.depth
}

proof fn following_is_agreeing(entries: Map<Text, Entry>) {
  claim all_agree(entries) == every _, entry in entries { follows_anchor(entries, entry) }
}

proof fn worked_out_follows(
  timeline: Timeline,
  entries: Map<Text, Entry>,
  id: Str,
  dating: Dating,
  levels: Int,
  key: Text,
) {
  require timeline.entries.has(key)
  require entries.get(id) is some(now)
    and now.dating == dating
    and if dating.anchor() is some(anchor) {
      not timeline.moves_with(anchor, id) and timeline.entries.get(anchor)?.depth == now.depth - 1
    }

  require every other, was in timeline.entries {
    entries.get(other) is some(now)
      and if timeline.moves_with(other, id) {
        (other == id or now.dating == was.dating)
          and now.depth == was.depth + levels
          and date_after(timeline, id, dating, other) == meant_by(now)
      } else {
        now == was
      }
  }

  claim entries.get(key) is some(now) and follows_anchor(entries, now)

  following_is_agreeing(timeline.entries)
  prove follows_anchor(timeline.entries, timeline.entries[key])
}

// In any Timeline, a memory's anchor isn't that memory, and isn't dated from it.
pub proof fn nothing_is_dated_from_itself(timeline: Timeline, id: Str) {
  claim if timeline.entries.get(id)?.dating.anchor() is some(anchor) {
    not timeline.moves_with(anchor, id)
  }

  if timeline.entries.get(id)?.dating.anchor() is some(anchor) {
    followers_are_deeper(timeline, anchor, id)
  }
}

proof fn followers_are_deeper(timeline: Timeline, id: Str, origin: Str) {
  claim if id != origin and timeline.moves_with(id, origin) {
    timeline.entries.get(id) is some(follower)
      and timeline.entries.get(origin) is some(leader)
      and follower.depth > leader.depth
  }

  decreases timeline.entries.get(id)?.depth else 0

  if timeline.entries.get(id)?.dating.anchor() is some(anchor) {
    followers_are_deeper(timeline, anchor, origin)
  }
}
