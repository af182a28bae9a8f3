// The forms that open over a day. One is open at a time.
import ../../share/center { RoomId }
import ../../src/days { DayView }
import ./head_count_form { HeadCountDialog }

pub type Editor = head_counts(RoomId)

pub view OpenEditor(day: DayView, editor: Editor, on.close) {
  match editor {
    :head_counts(id) => if day.rooms.first_where(room => room.id == id) is some(room) {
      <HeadCountDialog date={day.date} room={room} on.close={on.close()}/>
    }
  }
}
