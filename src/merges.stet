// Which rooms could be merged to cover a shortage.
import ../share/center { Room, RoomId }
import ../share/load { Load }
import ../share/ratios { Ratios }
import ../share/spans { Span }
import ./coverage { is_within_ratios, load_at, loads_during }
import ./day { Day, Merge, place_of }

// A large center may have hundreds of ways to merge three rooms.
const max_threes = 6

// What a day is checked against. `rooms` has those that are open.
pub data Limits { ratios: Ratios, rooms: Map<RoomId, Room> }

pub fn Limits.room(self, id: RoomId) -> Room {
  @rooms.get(id) else panic("a day's limits have each room that it uses")
}

// Returns every merge of two rooms that covers `short_room` for all of `span`, or if there's none,
// some merges of three. Those that move the fewest children come first.
pub fn suggest(day: Day, limits: Limits, short_room: RoomId, span: Span) -> List<Merge> {
  claim every merge in result {
    merge.span == span and merge.involves(short_room) and works(day, limits, merge)
  }

  claim every other in limits.rooms.keys() {
    here = Merge { host: short_room, guests: [other], span }
    there = Merge { host: other, guests: [short_room], span }
    result.has(here) == works(day, limits, here) and result.has(there) == works(day, limits, there)
  }

  twos = working(day, limits, merges_of_two(short_room, limits.rooms.keys(), span))
  if not twos.is_empty() { return twos }

  others = limits.rooms.keys().filter(room => room != short_room)
  var threes = working(day, limits, merges_of_three(short_room, others, span))
  threes.truncate(max_threes)
  threes
}

fn merges_of_two(a: RoomId, rooms: [RoomId], span: Span) -> List<Merge> {
  rooms.map(b => Merge { host: a, guests: [b], span })
    + rooms.map(b => Merge { host: b, guests: [a], span })
}

fn merges_of_three(a: RoomId, others: [RoomId], span: Span) -> List<Merge> {
  claim every merge in result { merge.span == span and merge.involves(a) }

  var merges = List<Merge>()
  for i, c in others {
    for b in others[..i] {
      merges.push(Merge { host: a, guests: [b, c], span })
      merges.push(Merge { host: b, guests: [a, c], span })
      merges.push(Merge { host: c, guests: [a, b], span })
    }
  }

  merges
}

fn working(day: Day, limits: Limits, candidates: [Merge]) -> List<Merge> {
  claim every merge in result { candidates.has(merge) and works(day, limits, merge) }
  claim every merge in candidates {
    if works(day, limits, merge) { result.has(merge) }
  }

  candidates
    .filter(merge => works(day, limits, merge))
    .sorted_by(merge => load_at(day, merge.guests, merge.span.from).children.total())
}

// Whether the rooms are free to merge, and would be neither overfull nor short at any minute.
pub fn works(day: Day, limits: Limits, merge: Merge) -> Bool {
  day.is_free_for(merge) and would_hold(day, limits, merge)
}

// Whether the host has the places and the adults for everyone in the merge's rooms. It can be asked
// of a merge that's already in the day, too.
pub fn would_hold(day: Day, limits: Limits, merge: Merge) -> Bool {
  claim result
    == (limits.rooms.get(merge.host) is some(room)
      and every minute in merge.span.from..merge.span.to {
        load_at(day, merge.rooms(), minute).fits(room.capacity, limits.ratios)
      })

  host = limits.rooms.get(merge.host) else return false
  rooms = merge.rooms()

  // Most merges fail at their first minute, which is quick to check.
  load_at(day, rooms, merge.span.from).fits(host.capacity, limits.ratios)
    and loads_during(day, rooms, merge.span).all(load => load.fits(host.capacity, limits.ratios))
}

// This is about the day as it would be after a merge that works. While it lasts, the host is within
// its capacity and every child's ratio, and nobody is left in a guest room. Nothing else changes.
pub proof fn a_merge_does_no_harm(
  day: Day,
  limits: Limits,
  merge: Merge,
  room: RoomId,
  minute: Int,
) {
  require works(day, limits, merge)

  spec after = load_at(day.with_merge(merge), [room], minute)
  claim if not merge.span.covers(minute) or not merge.involves(room) {
    after == load_at(day, [room], minute)
  } else if room == merge.host {
    after == load_at(day, merge.rooms(), minute)
      and is_within_ratios(after, limits.ratios)
      and limits.rooms.get(room) is some(host)
      and after.children.total() <= host.capacity
  } else {
    after == Load {}
  }

  if not merge.span.covers(minute) or not merge.involves(room) {
    load_after_merge(day, merge, room, [room], minute)
  } else if room == merge.host {
    load_after_merge(day, merge, room, merge.rooms(), minute)
  } else {
    load_after_merge(day, merge, room, [], minute)
    nobody_is_in_no_room(day, minute)
  }
}

proof fn nobody_is_in_no_room(day: Day, minute: Int) { claim load_at(day, [], minute) == Load {} }

// After a merge, a room has everyone from the rooms that the merge sends to it.
proof fn load_after_merge(day: Day, merge: Merge, room: RoomId, sources: [RoomId], minute: Int) {
  require day.is_free_for(merge)
  require every source: RoomId {
    sources.has(source) == (destination(merge, source, minute) == room)
  }

  claim load_at(day.with_merge(merge), [room], minute) == load_at(day, sources, minute)

  spec before = day.merges_at(minute)
  spec after = day.with_merge(merge).merges_at(minute)
  prove identical(after, if merge.span.covers(minute) { before + [merge] } else { before })
  prove every home: RoomId {
    place_of(home, after) == destination(merge, place_of(home, before), minute)
  }

  proof filter_same(
    day.counts,
    count => count.span.covers(minute) and [room].has(place_of(count.room, after)),
    count => count.span.covers(minute) and sources.has(place_of(count.room, before)),
  )
  proof count_same(
    day.shifts,
    shift => shift.is_watching(minute) and [room].has(place_of(shift.room, after)),
    shift => shift.is_watching(minute) and sources.has(place_of(shift.room, before)),
  )
}

spec fn destination(merge: Merge, room: RoomId, minute: Int) -> RoomId {
  if merge.span.covers(minute) and merge.guests.has(room) { merge.host } else { room }
}
