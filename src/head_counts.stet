// The children who are expected in a room. A coordinator edits a room's whole day as one sheet.
import calls { Edit }
import time
import server/backend { Tx, User }
import ../share/center { max_head_count, RoomId }
import ../share/ratios { Children }
import ../share/spans
import ./day_plan { are_periods_apart, Day, HeadCount }
import ./entries
import ./state { State }

pub type Count = Int where 0 <= it <= max_head_count, "Enter a number from 0 to 200."

// A blank count means no children. A saved row's id is its span's.
pub data CountRow {
  key id: Int,
  from: time.TimeOfDay,
  to: time.TimeOfDay,
  infants: Count? = none,
  toddlers: Count? = none,
  twos: Count? = none,
  preschool: Count? = none,
  school_age: Count? = none,
}

pub data CountSheet { rows: List<CountRow> }

pub fn sheet_of(plan: Day, room: RoomId) -> CountSheet {
  counts = plan.counts.filter(count => count.room == room).sorted_by(count => count.span.from)
  CountSheet { rows: counts.map(row_of) }
}

export mutation set(
  user: User,
  edit db: State,
  edit tx: Tx,
  date: time.Date,
  room: RoomId,
  sheet: Edit<CountSheet>,
) -> CountSheet {
  saved = db.day_to_add_to(tx, date)
  entries.check_room(user, db, room, date)
  typed = sheet.over(sheet_of(saved, room))
  others = saved.counts.filter(count => count.room != room)
  entries.check_space(others.size + typed.rows.size, "head counts")
  plan = Day { ..saved, counts: others + counts_of(typed, room) }
  db.put_day(tx, date, plan)
  sheet_of(plan, room)
}

// Rows can't overlap, so that no child is counted twice.
fn counts_of(sheet: CountSheet, room: RoomId) -> List<HeadCount> {
  claim if succeeds {
    are_periods_apart(result) and every count in result { count.room == room }
  }

  var counts = List<HeadCount>()
  for i, row in sheet.rows {
    span = entries.span_of(row.from, row.to, field: "rows[{i}].to")
    if counts.first_where(earlier => earlier.span.overlaps(span)) is some(earlier) {
      fail calls.invalid("This overlaps {earlier.span.text()}.", field: "rows[{i}].from")
    }

    counts.push(HeadCount { room, span, children: children_of(row) })
  }

  counts
}

fn children_of(row: CountRow) -> Children {
  Children {
    infants: row.infants else 0,
    toddlers: row.toddlers else 0,
    twos: row.twos else 0,
    preschool: row.preschool else 0,
    school_age: row.school_age else 0,
  }
}

fn row_of(count: HeadCount) -> CountRow {
  CountRow {
    id: count.span.id(),
    from: spans.time_at(count.span.from),
    to: spans.time_at(count.span.to),
    infants: blank_if_zero(count.children.infants),
    toddlers: blank_if_zero(count.children.toddlers),
    twos: blank_if_zero(count.children.twos),
    preschool: blank_if_zero(count.children.preschool),
    school_age: blank_if_zero(count.children.school_age),
  }
}

// A form matches two people's rows by id, so what's typed for some minutes stays with just those.
pub proof fn an_id_means_one_period(a: HeadCount, b: HeadCount) {
  claim if row_of(a) returns one and row_of(b) returns other {
    (one.id == other.id) == (a.span == b.span)
  }
}

fn blank_if_zero(count: Int) -> Count? {
  if count == 0 { none } else { count }
}
