// The form that lends an adult by hand.
import drafts
import editing { Draft }
import locale
import widgets/dialog
import ../../share/spans { time_at }
import ../../src/day_plan { Loan }
import ../../src/days { DayView }
import ../../src/lending { LoanDetails }
import ./form_parts { AdultSelect, FormFooter, RoomSelect }
import ./layout { Field }

// `start` has the room and the times of the shortage whose button opened it.
pub view LoanDialog(day: DayView, start: Loan?, on.close) {
  var draft = Draft<LoanDetails>.blank().preset((edit new) => if start is some(loan) {
    new.room.set(loan.room)
    new.from.set(time_at(loan.span.from))
    new.to.set(time_at(loan.span.to))
  })

  <dialog.Dialog aria-label="New loan" on.close={on.close()}>
    <hgroup><h2>"Lend an adult"</h2><p>{locale.date(day.date, :full)}</p></hgroup>
    <form
      edits={edit @draft}
      key={day.date}
      on.submit={
        await Server.lending.add(day.date, form)
        on.close()
      }
    >
      <div>
        <label>"Adult" <AdultSelect adults={day.adults} chosen={edit @draft.adult}/></label>
        if @draft.adult.value() is some(chosen) {
          shifts = day.shifts.filter(shift => shift.details.adult == chosen)
          <small class="muted">
            if shifts.is_empty() { "No shifts" }
            {shifts.map(shift => "{shift.room_name}, {shift.span.text()}").join(" · ")}
          </small>
        }
      </div>
      <div>
        <label>"Borrowing room" <RoomSelect rooms={day.rooms} chosen={edit @draft.room}/></label>
      </div>
      <div class="field-grid">
        <Field label="From" type="time" value={edit @draft.from} required/>
        <Field label="To" type="time" value={edit @draft.to} required/>
      </div>
      <drafts.Autosave name="new loan"/>
      <FormFooter on.close={on.close()}/>
    </form>
  </dialog.Dialog>
}
