// What's true of every day that's saved. These are in `State.invariants`, and not in a `where`,
// which can't be narrowed on a saved type.
part of day_plan

pub spec fn Day.is_sound(self) -> Bool {
  are_periods_apart(@counts) and are_breaks_apart(@shifts) and are_merges_apart(@merges)
}

pub fn Day.has_periods_apart(self) -> Bool {
  claim result == are_periods_apart(@counts)

  for i, count in @counts {
    if @counts[..i].any(other => other.room == count.room and other.span.overlaps(count.span)) {
      return false
    }
  }

  true
}

pub fn Day.has_breaks_apart(self) -> Bool {
  claim result == are_breaks_apart(@shifts)

  @shifts.all(shift => has_no_overlap(shift.breaks))
}

fn has_no_overlap(spans: [Span]) -> Bool {
  claim result == are_apart(spans)

  for i, span in spans {
    if spans[..i].any(other => other.overlaps(span)) { return false }
  }

  true
}

pub fn Day.has_merges_apart(self) -> Bool {
  claim result == are_merges_apart(@merges)

  for i, merge in @merges {
    if not is_free_among(@merges[..i], merge) { return false }
  }

  true
}

// ## What the claims above mean

// No two periods of one room share a minute, so no child is counted twice.
pub spec fn are_periods_apart(counts: [HeadCount]) -> Bool {
  every i, a in counts {
    every j, b in counts {
      i == j or a.room != b.room or share_no_minute(a.span, b.span)
    }
  }
}

// No minute is taken off an adult's hours twice.
pub spec fn are_breaks_apart(shifts: [Shift]) -> Bool {
  every shift in shifts { are_apart(shift.breaks) }
}

pub spec fn are_apart(breaks: [Span]) -> Bool {
  every i, a in breaks {
    every j, b in breaks { i == j or share_no_minute(a, b) }
  }
}

// A room that has moved isn't its own host, and is in no other merge at that time.
pub spec fn are_merges_apart(merges: [Merge]) -> Bool {
  every i, a in merges {
    not a.guests.has(a.host) and every j, b in merges {
      i == j
        or share_no_minute(a.span, b.span)
        or every guest in a.guests { guest != b.host and not b.guests.has(guest) }
    }
  }
}

spec fn share_no_minute(a: Span, b: Span) -> Bool { a.to <= b.from or b.to <= a.from }
