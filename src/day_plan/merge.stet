// A merge, and where it puts its rooms. safe_merges.stet judges whether its host can take them.
part of day_plan

// For this span, the guest rooms' children and adults move into the host.
pub data Merge { host: RoomId, guests: List<RoomId>, span: Span }

pub fn Merge.rooms(self) -> List<RoomId> { [@host] + @guests }
pub fn Merge.involves(self, room: RoomId) -> Bool { room == @host or @guests.has(room) }

// A host can take more guests, but a guest can't be in another merge at the same time.
fn Merge.conflicts_with(self, other: Merge) -> Bool {
  @span.overlaps(other.span)
    and (@guests.any(room => other.involves(room)) or other.guests.has(@host))
}

pub fn Day.merges_at(self, minute: Int) -> List<Merge> {
  @merges.filter(merge => merge.span.covers(minute))
}

// Returns where a room's children and adults are while these merges are in force.
pub fn place_of(room: RoomId, in_force: [Merge]) -> RoomId {
  in_force.first_where(merge => merge.guests.has(room))?.host else room
}

// This is quick enough to ask for each minute of each shift.
pub fn Day.place_at(self, room: RoomId, minute: Int) -> RoomId {
  claim result == place_of(room, @merges_at(minute))

  @merges.first_where(merge => merge.span.covers(minute) and merge.guests.has(room))?.host else room
}

pub fn Day.is_free_for(self, merge: Merge) -> Bool {
  // Rooms are free to merge unless, at some minute of it, one of them has moved out already, or one
  // that's to move has guests of its own.
  claim result
    == (not merge.guests.has(merge.host) and every minute in merge.span.from..merge.span.to {
      not @has_moved(merge.host, minute) and every guest in merge.guests {
        not @has_moved(guest, minute) and not @is_host(guest, minute)
      }
    })

  prove every other in @merges {
    first = max(merge.span.from, other.span.from)
    if merge.conflicts_with(other) {
      @has_moved(merge.host, first)
        or any guest in merge.guests { @has_moved(guest, first) or @is_host(guest, first) }
    }
  }

  is_free_among(@merges, merge)
}

fn is_free_among(merges: [Merge], merge: Merge) -> Bool {
  not merge.guests.has(merge.host) and not merges.any(other => merge.conflicts_with(other))
}

pub fn Day.with_merge(self, merge: Merge) -> Day {
  claim if @is_sound() and @is_free_for(merge) { result.is_sound() }

  Day { ..self, merges: @merges + [merge] }
}

// ## What the claims above mean

pub spec fn Day.has_moved(self, room: RoomId, minute: Int) -> Bool {
  any merge in @merges {
    merge.span.from <= minute < merge.span.to and merge.guests.has(room)
  }
}

spec fn Day.is_host(self, room: RoomId, minute: Int) -> Bool {
  any merge in @merges {
    merge.span.from <= minute < merge.span.to and merge.host == room
  }
}
