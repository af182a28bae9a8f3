// The form that hands an adult's day to a substitute.
import calls
import drafts
import editing { Draft }
import locale
import widgets/dialog
import widgets/toasts
import ../../share/center { AdultId }
import ../../src/days { DayView, ShiftView, StaffMember }
import ../../src/shifts { ListedShift }
import ./form_parts { AdultSelect, FormFooter }

pub view HandoverDialog(day: DayView, adult: StaffMember, on.close) {
  var substitute = Draft<AdultId>.blank()
  live others = day.adults.filter(other => other.id != adult.id)
  live handed = day.shifts.filter(shift => shift.details.adult == adult.id)
  live decision = calls.deciding_on(@handed.map(listed))
  live same_time = day.shifts.filter(other => @handed.any(shift => shift.span.overlaps(other.span)))

  <dialog.Dialog aria-label="Hand over a day" on.close={on.close()}>
    <hgroup><h2>"Hand over {adult.name}'s day"</h2><p>{locale.date(day.date, :full)}</p></hgroup>
    <form
      edits={edit @substitute}
      key={adult.id}
      on.submit={
        done = await Server.shifts.hand_over(day.date, adult.id, @decision.seen, form)
        count = done.shift_count.with_noun("shift", "shifts")
        toasts.show("{count} went to {done.substitute_name}", kind: :success)
        on.close()
      }
    >
      <ul class="handed" aria-label="Shifts">
        for shift in @handed { <HandedShift shift={shift}/> }
        if @handed.is_empty() { <li class="muted">"No shifts"</li> }
      </ul>
      <div>
        <label>
          "Who will take over?"
          <AdultSelect adults={@others} same_time={@same_time} chosen={edit @substitute}/>
        </label>
      </div>
      <drafts.Autosave name="handover {Int(adult.id)}"/>
      <FormFooter on.close={on.close()}/>
    </form>
  </dialog.Dialog>
}

fn listed(shift: ShiftView) -> ListedShift {
  ListedShift { details: shift.details, loans: shift.loans.map(lent => lent.loan) }
}

view HandedShift(shift: ShiftView) {
  <li>
    <span><b>{shift.room_name}</b> ", {shift.span.text()}"</span>
    for pause in shift.breaks key pause.from { <small class="muted">"Break {pause.text()}"</small> }
    for lent in shift.loans key lent.loan {
      <small class="muted">"Lent to {lent.room_name}, {lent.loan.span.text()}"</small>
    }
  </li>
}
