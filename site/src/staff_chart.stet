// The day as each adult has it: where they are, and for how long.
import icons { Icon }
import ../../share/spans { length_text, Span }
import ../../src/days { DayView }
import ./editors { Editor }
import ./shift_bars { bars_of, ShiftLanes }
import ./shift_form { ShiftStart }
import ./timeline { Axis, Track }

pub view StaffChart(day: DayView, hours: Span, on.open: Editor) {
  if day.adults.is_empty() {
    <p class="empty">"Nobody is on the " <a href="/staff">"staff list"</a> " yet."</p>
    return
  }

  <div class="chart by-adult">
    <Axis hours={hours}/>
    for adult in day.adults {
      shifts = day.shifts.filter(shift => shift.details.adult == adult.id)
      <div class="chart-row" role="group" aria-label={adult.name}>
        <div class="chart-label">
          <h3>{adult.name}</h3>
          <small class="muted">
            if shifts.is_empty() {
              "No shifts"
            } else {
              {length_text(shifts.sum(shift => shift.minutes_worked))}
            }
          </small>
          if day.may_add and not shifts.is_empty() {
            <button
              class="ghost small hand-over"
              aria-label="Hand over {adult.name}'s day"
              on.click={on.open(:handover(adult))}
            >
              "Hand over"
            </button>
          }
          if day.may_add {
            <button
              class="ghost small icon"
              aria-label="Add a shift for {adult.name}"
              on.click={on.open(:new_shift(ShiftStart { adult: adult.id }))}
            >
              <Icon name={icons.plus}/>
            </button>
          }
        </div>
        <Track hours={hours} date={day.date}>
          <ShiftLanes
            bars={bars_of(shifts)}
            hours={hours}
            label={:room}
            may_change={day.may_change}
            on.pick={on.open(:shift(value))}
          />
        </Track>
      </div>
    }
  </div>
  <small class="muted">
    "Hours leave out breaks, which are striped. Blue is time in another room, for a merge. Orange is a loan, with the borrowing room below it."
  </small>
}
