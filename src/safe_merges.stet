// Which rooms could be merged to cover a shortage.
import ../share/center { RoomId }
import ../share/load { Load }
import ../share/spans { Span }
import ./coverage { is_within_ratios, load_at, loads_during, rooms_go_in_any_order }
import ./day_plan { Day, Merge, place_of }
import ./limits { Limits }
import ./timetable { Timetable }

// A large center may have hundreds of ways to merge three rooms.
const max_threes = 6

// Returns every merge of two rooms that covers `short_room` for all of `span`, or if there's none,
// some merges of three. Those that move the fewest children come first.
pub fn suggest(
  timetable: Timetable,
  limits: Limits,
  short_room: RoomId,
  span: Span,
) -> List<Merge> {
  claim are_the_suggestions(timetable.day, limits, short_room, span, result)

  twos = working_twos(timetable, limits, short_room, span)
  if twos.is_empty() { best_threes(timetable, limits, short_room, span) } else { twos }
}

fn working_twos(
  timetable: Timetable,
  limits: Limits,
  short_room: RoomId,
  span: Span,
) -> List<Merge> {
  spec day = timetable.day
  claim every merge in result {
    merge.span == span
      and merge.involves(short_room)
      and merge.guests.size == 1
      and works(day, limits, merge)
  }

  claim every other in limits.rooms.keys() {
    here = Merge { host: short_room, guests: [other], span }
    there = Merge { host: other, guests: [short_room], span }
    result.has(here) == works(day, limits, here) and result.has(there) == works(day, limits, there)
  }

  claim result.is_empty() == not two_will_do(day, limits, short_room, span)
  claim has_smallest_first(day, result)

  working(timetable, limits, merges_of_two(short_room, limits.rooms.keys(), span))
}

fn best_threes(
  timetable: Timetable,
  limits: Limits,
  short_room: RoomId,
  span: Span,
) -> List<Merge> {
  spec day = timetable.day
  claim every merge in result {
    merge.span == span
      and merge.involves(short_room)
      and merge.guests.size == 2
      and works(day, limits, merge)
  }

  claim result.size <= 6 and has_smallest_first(day, result)
  claim misses_no_three(day, limits, short_room, span, result)

  others = limits.rooms.keys().filter(room => room != short_room)
  candidates = merges_of_three(short_room, others, span)
  var threes = working(timetable, limits, candidates)
  threes.truncate(max_threes)
  prove every merge in candidates { is_offered_or_outdone(day, limits, threes, merge) }
  prove every b in others {
    every c in others {
      b == c
        or (isnt_missed(day, limits, threes, short_room, b, c, span)
          and isnt_missed(day, limits, threes, b, short_room, c, span))
    }
  } by {
    prove b == c
      or has_each_host(candidates, short_room, b, c, span)
      or has_each_host(candidates, short_room, c, b, span)
    guests_go_in_any_order(day, limits, short_room, b, c, span)
  }

  threes
}

fn merges_of_two(a: RoomId, rooms: [RoomId], span: Span) -> List<Merge> {
  claim every merge in result {
    any b in rooms {
      identical(merge, Merge { host: a, guests: [b], span })
        or identical(merge, Merge { host: b, guests: [a], span })
    }
  }

  rooms.map(b => Merge { host: a, guests: [b], span })
    + rooms.map(b => Merge { host: b, guests: [a], span })
}

fn merges_of_three(a: RoomId, others: [RoomId], span: Span) -> List<Merge> {
  claim every merge in result {
    merge.span == span and merge.involves(a) and merge.guests.size == 2
  }

  claim every i in 0..others.size {
    every j in 0..i { has_each_host(result, a, others[j], others[i], span) }
  }

  var merges = List<Merge>()
  for i, c in others {
    for k, b in others[..i] {
      invariant every later in 0..i {
        every j in 0..later { has_each_host(merges, a, others[j], others[later], span) }
      }

      invariant every j in 0..k { has_each_host(merges, a, others[j], c, span) }

      merges.push(Merge { host: a, guests: [b, c], span })
      merges.push(Merge { host: b, guests: [a, c], span })
      merges.push(Merge { host: c, guests: [a, b], span })
    }
  }

  merges
}

fn working(timetable: Timetable, limits: Limits, candidates: [Merge]) -> List<Merge> {
  spec day = timetable.day
  claim every merge in result { candidates.has(merge) and works(day, limits, merge) }
  claim every merge in candidates {
    if works(day, limits, merge) { result.has(merge) }
  }

  claim has_smallest_first(day, result)

  candidates
    .filter(merge => would_work(timetable, limits, merge))
    .sorted_by(merge => timetable.load_at(merge.guests, merge.span.from).children.total())
}

// This is quick enough to ask of every two and three rooms.
fn would_work(timetable: Timetable, limits: Limits, merge: Merge) -> Bool {
  claim result == works(timetable.day, limits, merge)

  host = limits.rooms.get(merge.host) else return false
  rooms = merge.rooms()
  for minute in merge.span.from..merge.span.to {
    if not timetable.load_at(rooms, minute).fits(host.capacity, limits.ratios) {
      prove not load_at(timetable.day, merge.rooms(), minute).fits(host.capacity, limits.ratios)
      prove not holds(timetable.day, limits, merge)
      return false
    }
  }

  timetable.day.is_free_for(merge)
}

// This judges one merge, with no timetable. It can be asked of one that's already in the day, too.
pub fn would_hold(day: Day, limits: Limits, merge: Merge) -> Bool {
  claim result == holds(day, limits, merge)

  host = limits.rooms.get(merge.host) else return false
  loads_during(day, merge.rooms(), merge.span).all(load => load.fits(host.capacity, limits.ratios))
}

// ## What the claims above mean

// The rooms are free to merge, and would be neither overfull nor short at any minute.
spec fn works(day: Day, limits: Limits, merge: Merge) -> Bool {
  opaque

  day.is_free_for(merge) and holds(day, limits, merge)
}

// The host has the places and the adults for everyone in the merge's rooms.
spec fn holds(day: Day, limits: Limits, merge: Merge) -> Bool {
  limits.rooms.get(merge.host) is some(room) and every minute in merge.span.from..merge.span.to {
    load_at(day, merge.rooms(), minute).fits(room.capacity, limits.ratios)
  }
}

pub spec fn are_the_suggestions(
  day: Day,
  limits: Limits,
  short_room: RoomId,
  span: Span,
  offered: [Merge],
) -> Bool {
  opaque

  each_works = every merge in offered {
    merge.span == span and merge.involves(short_room) and works(day, limits, merge)
  }

  misses_no_two = every other in limits.rooms.keys() {
    here = Merge { host: short_room, guests: [other], span }
    there = Merge { host: other, guests: [short_room], span }
    offered.has(here) == works(day, limits, here)
      and offered.has(there) == works(day, limits, there)
  }

  // Merges of three are offered just if no two rooms would do.
  uses_fewest_rooms = if two_will_do(day, limits, short_room, span) {
    every merge in offered { merge.guests.size == 1 }
  } else {
    offered.size <= 6
      and misses_no_three(day, limits, short_room, span, offered)
      and every merge in offered { merge.guests.size == 2 }
  }

  each_works and misses_no_two and uses_fewest_rooms and has_smallest_first(day, offered)
}

spec fn two_will_do(day: Day, limits: Limits, short_room: RoomId, span: Span) -> Bool {
  any other in limits.rooms.keys() {
    works(day, limits, Merge { host: short_room, guests: [other], span })
      or works(day, limits, Merge { host: other, guests: [short_room], span })
  }
}

// This goes through each two other rooms in both orders, and so through all three hosts.
spec fn misses_no_three(
  day: Day,
  limits: Limits,
  short_room: RoomId,
  span: Span,
  offered: [Merge],
) -> Bool {
  every b in limits.rooms.keys() {
    every c in limits.rooms.keys() {
      b == c
        or b == short_room
        or c == short_room
        or (isnt_missed(day, limits, offered, short_room, b, c, span)
          and isnt_missed(day, limits, offered, b, short_room, c, span))
    }
  }
}

spec fn isnt_missed(
  day: Day,
  limits: Limits,
  offered: [Merge],
  host: RoomId,
  a: RoomId,
  b: RoomId,
  span: Span,
) -> Bool {
  is_offered_or_outdone(day, limits, offered, Merge { host, guests: [a, b], span })
    or offered.has(Merge { host, guests: [b, a], span })
}

// If this merge works, it's offered, or else six are that move no more children than it does.
spec fn is_offered_or_outdone(day: Day, limits: Limits, offered: [Merge], merge: Merge) -> Bool {
  not works(day, limits, merge)
    or offered.has(merge)
    or (offered.size == 6
      and every shown in offered { children_moved(day, shown) <= children_moved(day, merge) })
}

spec fn has_smallest_first(day: Day, merges: [Merge]) -> Bool {
  every j in 0..merges.size {
    every i in 0..j {
      children_moved(day, merges[i]) <= children_moved(day, merges[j])
    }
  }
}

spec fn children_moved(day: Day, merge: Merge) -> Int {
  load_at(day, merge.guests, merge.span.from).children.total()
}

spec fn has_each_host(merges: [Merge], a: RoomId, b: RoomId, c: RoomId, span: Span) -> Bool {
  merges.has(Merge { host: a, guests: [b, c], span })
    and merges.has(Merge { host: b, guests: [a, c], span })
    and merges.has(Merge { host: c, guests: [a, b], span })
}

// ## Proofs

// This is about the day as it would be after a merge that works. While it lasts, the host is within
// its capacity and every child's ratio, and nobody is left in a guest room. Nothing else changes.
pub proof fn a_merge_does_no_harm(
  day: Day,
  limits: Limits,
  merge: Merge,
  room: RoomId,
  minute: Int,
) {
  require works(day, limits, merge)

  spec after = load_at(day.with_merge(merge), [room], minute)
  claim if not merge.span.covers(minute) or not merge.involves(room) {
    after == load_at(day, [room], minute)
  } else if room == merge.host {
    after == load_at(day, merge.rooms(), minute)
      and is_within_ratios(after, limits.ratios)
      and limits.rooms.get(room) is some(host)
      and after.children.total() <= host.capacity
  } else {
    after == Load {}
  }

  prove day.is_free_for(merge) and holds(day, limits, merge)
  if not merge.span.covers(minute) or not merge.involves(room) {
    load_after_merge(day, merge, room, [room], minute)
  } else if room == merge.host {
    prove limits.rooms.get(room) is some(host)
      and load_at(day, merge.rooms(), minute).fits(host.capacity, limits.ratios)
    load_after_merge(day, merge, room, merge.rooms(), minute)
  } else {
    load_after_merge(day, merge, room, [], minute)
    nobody_is_in_no_room(day, minute)
  }
}

proof fn nobody_is_in_no_room(day: Day, minute: Int) { claim load_at(day, [], minute) == Load {} }

// After a merge, a room has everyone from the rooms that the merge sends to it.
proof fn load_after_merge(day: Day, merge: Merge, room: RoomId, sources: [RoomId], minute: Int) {
  require day.is_free_for(merge)
  require every source: RoomId {
    sources.has(source) == (destination(merge, source, minute) == room)
  }

  claim load_at(day.with_merge(merge), [room], minute) == load_at(day, sources, minute)

  spec before = day.merges_at(minute)
  spec after = day.with_merge(merge).merges_at(minute)
  prove identical(after, if merge.span.covers(minute) { before + [merge] } else { before })
  prove every other in before {
    if merge.span.covers(minute) {
      not merge.guests.has(other.host) and every guest in other.guests { not merge.involves(guest) }
    }
  }

  prove every home: RoomId {
    place_of(home, after) == destination(merge, place_of(home, before), minute)
  }

  proof filter_same(
    day.counts,
    count => count.span.covers(minute) and [room].has(place_of(count.room, after)),
    count => count.span.covers(minute) and sources.has(place_of(count.room, before)),
  )
  proof count_same(
    day.shifts,
    shift => shift.is_watching(minute) and [room].has(place_of(shift.room_at(minute), after)),
    shift => shift.is_watching(minute) and sources.has(place_of(shift.room_at(minute), before)),
  )
}

spec fn destination(merge: Merge, room: RoomId, minute: Int) -> RoomId {
  if merge.span.covers(minute) and merge.guests.has(room) { merge.host } else { room }
}

proof fn guests_go_in_any_order(
  day: Day,
  limits: Limits,
  host: RoomId,
  a: RoomId,
  b: RoomId,
  span: Span,
) {
  spec (one, other) = (Merge { host, guests: [a, b], span }, Merge { host, guests: [b, a], span })
  claim works(day, limits, one) == works(day, limits, other)
  claim children_moved(day, one) == children_moved(day, other)

  rooms_go_in_any_order(day, one.guests, other.guests, span.from)
  prove every minute in span.from..span.to {
    load_at(day, one.rooms(), minute) == load_at(day, other.rooms(), minute)
  } by {
    rooms_go_in_any_order(day, one.rooms(), other.rooms(), minute)
  }
}
