// The center's rooms, which the director sets up.
import calls { Edit, Seen }
import fields
import server/backend { Tx, User }
import ../share/center { Room, RoomId }
import ./dates { date_text }
import ./spelling { is_same_name }
import ./state { permit, State }

// The search for merges grows quickly with the number of rooms.
const max_rooms = 40

pub data ListedRoom { key id: RoomId, room: Room }

pub ListedRoom is fields.Fields

export query list(user: User, db: State) -> List<ListedRoom> {
  db.all_rooms(user).map((id, room) => ListedRoom { id, room })
}

// allow(mass-assignment): The director sets every field of a room.
export mutation add(user: User, edit db: State, edit tx: Tx, room: Room) -> RoomId {
  permit(tx, :direct)
  if db.all_rooms(user).size >= max_rooms {
    fail calls.invalid("A center can't have more than {max_rooms} rooms.")
  }

  id = RoomId(db.new_id())
  check_name_is_free(user, db, id, room.name)
  db.put_room(id, room)
  id
}

// allow(mass-assignment): The director sets every field of a room.
export mutation update(
  user: User,
  edit db: State,
  edit tx: Tx,
  id: RoomId,
  change: Edit<Room>,
) -> Room {
  permit(tx, :direct)
  room = change.over(db.room(user, id))
  check_name_is_free(user, db, id, room.name)

  // Children who are expected need somewhere to go, so they aren't dropped from the plan.
  for date in db.dates_with_room(user, id) {
    if not room.is_open_on(date) and not state.is_over(date, tx.now) {
      fail calls.invalid(
        "{room.name} is in the plan for {date_text(date)}. Take it out of that day first.",
        field: "last_day",
      )
    }
  }

  db.put_room(id, room)
  room
}

// For a room that was added by mistake.
// allow(mass-assignment): `seen` is only compared.
export mutation delete(user: User, edit db: State, edit tx: Tx, id: RoomId, seen: Seen<Room>) {
  permit(tx, :direct)
  room = db.room(user, id)
  seen.check_unchanged(room)
  if db.dates_with_room(user, id).first() is some(date) {
    fail calls.invalid(
      "{room.name} is in the plan for {date_text(date)}, so give it a last day instead."
    )
  }

  db.remove_room(id)
}

fn check_name_is_free(user: User, db: State, id: RoomId, name: Str) {
  for other_id, other in db.all_rooms(user) {
    if other_id != id and is_same_name(other.name, name) {
      fail calls.invalid("There's already a room called {other.name}.", field: "name")
    }
  }
}
