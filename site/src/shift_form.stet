// The forms that add a shift and edit one.
import calls
import drafts
import editing { Draft }
import icons { Icon }
import locale
import widgets/dialog
import ../../share/center { AdultId, RoomId, ShiftId }
import ../../share/spans { minute_of, Span, time_at }
import ../../src/days { DayView, ShiftView }
import ../../src/shifts { BreakRow, ShiftDetails }
import ./form_parts { AdultSelect, FormFooter, new_row_id, RemoveButton, RoomSelect }
import ./layout { Field }

// What's known about a new shift from the button that opened its form.
pub data ShiftStart {
  adult: AdultId? = none,
  room: RoomId? = none,
  span: Span = Span { from: 8 * 60, to: 16 * 60 },
}

pub view NewShiftDialog(day: DayView, start: ShiftStart, on.close) {
  var draft = Draft<ShiftDetails>.blank().preset((edit new) => {
    if start.adult is some(adult) { new.adult.set(adult) }
    if start.room is some(room) { new.room.set(room) }
    new.from.set(time_at(start.span.from))
    new.to.set(time_at(start.span.to))
  })

  <dialog.Dialog aria-label="New shift" on.close={on.close()}>
    <hgroup><h2>"New shift"</h2><p>{locale.date(day.date, :full)}</p></hgroup>
    <form
      edits={edit @draft}
      key={day.date}
      on.submit={
        _ = await Server.shifts.add(day.date, form)
        on.close()
      }
    >
      <ShiftFields day={day} own_id={none} shift={edit @draft}/>
      <drafts.Autosave name="new shift"/>
      <FormFooter on.close={on.close()}/>
    </form>
  </dialog.Dialog>
}

pub view ShiftDialog(day: DayView, saved: ShiftView, on.close) {
  var draft = Draft.of(saved.details)
  live decision = calls.deciding_on(saved.details)
  live loans_decision = calls.deciding_on(saved.loans.map(it => it.loan))

  <dialog.Dialog aria-label="Edit shift" on.close={on.close()}>
    <hgroup><h2>"{saved.adult_name}'s shift"</h2><p>{locale.date(day.date, :full)}</p></hgroup>
    <form
      edits={edit @draft}
      key={saved.id}
      on.submit={
        await Server.shifts.update(day.date, saved.id, form)
        on.close()
      }
    >
      <ShiftFields day={day} own_id={saved.id} shift={edit @draft}/>
      for lent in saved.loans key lent.loan {
        <p class="muted">
          "Lent to {lent.room_name}, {lent.loan.span.text()}. The loan goes with this shift."
        </p>
      }
      <drafts.Autosave name="shift {Int(saved.id)}"/>
      <FormFooter on.close={on.close()}>
        <RemoveButton
          label="Remove shift"
          on.remove={
            await Server.shifts.remove(
              day.date,
              saved.id,
              @decision.seen,
              seen_loans: @loans_decision.seen,
            )
          }
          on.close={on.close()}
        />
      </FormFooter>
    </form>
  </dialog.Dialog>
}

view ShiftFields(day: DayView, own_id: ShiftId?, edit shift: Draft<ShiftDetails>) {
  live from = minute_of(@shift.from.value() else time_at(0))
  live to = minute_of(@shift.to.value() else time_at(0))
  live same_time = day.shifts.filter(
    other => other.id != own_id and other.span.from < @to and @from < other.span.to
  )

  // It begins as half an hour in the middle of the shift.
  fn add_break() {
    middle = (@from + @to) / 60 * 30
    row = BreakRow { id: new_row_id(), from: time_at(middle), to: time_at(middle + 30) }
    @shift.breaks.add().set(row)
  }

  <div>
    <label>
      "Adult"
      <AdultSelect adults={day.adults} same_time={@same_time} chosen={edit @shift.adult}/>
      if day.adults.is_empty() {
        <small>"Add people to the " <a href="/staff">"staff list"</a> " first."</small>
      }
    </label>
  </div>
  <div><label>"Room" <RoomSelect rooms={day.rooms} chosen={edit @shift.room}/></label></div>
  <div class="field-grid">
    <Field label="From" type="time" value={edit @shift.from} required/>
    <Field label="To" type="time" value={edit @shift.to} required/>
  </div>
  for i, _row in @shift.breaks {
    <div class="break-row">
      <Field label="Break {i + 1} from" type="time" value={edit @shift.breaks[i].from} required/>
      <Field label="Break {i + 1} to" type="time" value={edit @shift.breaks[i].to} required/>
      <button
        type="button"
        class="ghost icon"
        aria-label="Remove break {i + 1}"
        on.click={_ = @shift.breaks.remove(i)}
      >
        <Icon name={icons.x}/>
      </button>
    </div>
  }
  <div>
    <button type="button" on.click={add_break()}><Icon name={icons.coffee}/>"Add a break"</button>
  </div>
}
