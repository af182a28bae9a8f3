// The checks that a day's entries share, each with the words that a coordinator is refused in.
import calls
import time
import server/backend { User }
import ../share/center { RoomId }
import ../share/spans { minute_of, Span }
import ./day_plan { max_entries }
import ./state { State }

// `field` is the one that a refusal is shown at.
pub fn span_of(start: time.TimeOfDay, end: time.TimeOfDay, field: Str) -> Span {
  (from, to) = (minute_of(start), minute_of(end))
  if to <= from {
    fail calls.invalid("The end has to be after the start.", field: field)
  }

  Span { from, to }
}

pub fn check_room(user: User, db: State, id: RoomId, date: time.Date) {
  room = db.room(user, id)
  if not room.is_open_on(date) {
    fail calls.invalid("{room.name} will have closed by that day.")
  }
}

pub fn check_space(count: Int, noun: Str, limit: Int = max_entries) {
  if count > limit {
    fail calls.invalid("A day can't have more than {limit} {noun}.")
  }
}
