// What's wrong with a day, as the page lists it: each shortage with the merges that would cover it,
// and each time that a room is overfull.
import ../share/center { RoomId }
import ../share/spans { Span }
import ./coverage
import ./day { Day, Merge }
import ./merges
import ./merges { Limits }

pub data Shortage {
  room: RoomId,
  room_name: Text,
  span: Span,
  missing: Int,
  suggestions: List<MergeView>,
}

pub data Overflow { room: RoomId, room_name: Text, span: Span, extra: Int }

// The figures are the merged room's at its worst, which may each be at a different time.
pub data MergeView {
  merge: Merge,
  host_name: Text,
  guest_names: List<Text>,
  capacity: Int,
  most_children: Int,
  strictest_ratio: Int?,
}

// The earliest comes first.
pub fn shortages_in(plan: Day, limits: Limits) -> List<Shortage> {
  var found = List<Shortage>()
  for id, room in limits.rooms {
    for run in coverage.shortages(plan, id, limits.ratios) {
      suggestions =
        merges.suggest(plan, limits, id, run.span).map(merge => describe(plan, limits, merge))
      found.push(Shortage {
        room: id,
        room_name: room.name,
        span: run.span,
        missing: run.value,
        suggestions,
      })
    }
  }

  found.sorted_by(shortage => shortage.span.from)
}

pub fn overflows_in(plan: Day, limits: Limits) -> List<Overflow> {
  var found = List<Overflow>()
  for id, room in limits.rooms {
    for run in coverage.overflows(plan, id, room.capacity) {
      found.push(Overflow { room: id, room_name: room.name, span: run.span, extra: run.value })
    }
  }

  found.sorted_by(overflow => overflow.span.from)
}

pub fn describe(plan: Day, limits: Limits, merge: Merge) -> MergeView {
  crowds = coverage.loads_during(plan, merge.rooms(), merge.span).map(load => load.children)
  ratios =
    crowds.filter_map(children => children.youngest()).map(group => limits.ratios.for_group(group))
  host = limits.room(merge.host)
  MergeView {
    merge,
    host_name: host.name,
    guest_names: merge.guests.map(guest => copy limits.room(guest).name),
    capacity: host.capacity,
    most_children: crowds.map(children => children.total()).max() else 0,
    strictest_ratio: ratios.min(),
  }
}
