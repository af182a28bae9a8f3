// The ratios and the rooms that a day is checked against.
import ../share/center { Room, RoomId }
import ../share/ratios { Ratios }

// `rooms` has each room that the day uses, and may have closed ones.
pub data Limits { ratios: Ratios, rooms: Map<RoomId, Room> }

pub fn Limits.room(self, id: RoomId) -> Room {
  @rooms.get(id) else panic("a day's limits have each room that it uses")
}
