// The forms that open over a day. One is open at a time.
import widgets/dialog
import ../../share/center { RoomId, ShiftId }
import ../../src/day_plan { Loan }
import ../../src/days { DayView, StaffMember }
import ./copy_form { CopyDialog }
import ./handover_form { HandoverDialog }
import ./head_count_form { HeadCountDialog }
import ./loan_form { LoanDialog }
import ./shift_form { NewShiftDialog, ShiftDialog, ShiftStart }

pub type Editor =
  | head_counts(RoomId)
  | new_shift(ShiftStart)
  | shift(ShiftId)
  | handover(StaffMember)
  | new_loan(Loan?)
  | copy_day

pub view OpenEditor(day: DayView, editor: Editor, on.close) {
  match editor {
    :head_counts(id) => if day.rooms.first_where(room => room.id == id) is some(room) {
      <HeadCountDialog date={day.date} room={room} on.close={on.close()}/>
    }
    :copy_day => <CopyDialog source={day.date} is_too_far={day.is_too_far} on.close={on.close()}/>
    :handover(adult) => <HandoverDialog day={day} adult={adult} on.close={on.close()}/>
    :new_loan(start) => <LoanDialog day={day} start={start} on.close={on.close()}/>
    :new_shift(start) => <NewShiftDialog day={day} start={start} on.close={on.close()}/>
    :shift(id) => if day.shifts.first_where(shift => shift.id == id) is some(saved) {
      <ShiftDialog day={day} saved={saved} on.close={on.close()}/>
    } else {
      <dialog.Dialog aria-label="Removed" on.close={on.close()}>
        <h2>"This shift has been removed"</h2>
        <button on.click={on.close()}>"Close"</button>
      </dialog.Dialog>
    }
  }
}
