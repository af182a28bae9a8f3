// The top of a day's screen: which day it is, the way to other days, and what can be done with it.
import calls
import icons { Icon }
import locale
import router
import time
import widgets/dialog
import widgets/menus { Menu, MenuItem }
import widgets/relative_time { RelativeTime }
import ../../src/copying
import ../../src/days { DayView }
import ./editors { Editor }
import ./now
import ./shift_form { ShiftStart }
import ./wording { day_text }

pub view DayHeader(day: DayView, may_plan: Bool, on.open: Editor) {
  <header>
    <hgroup>
      <h1>
        {day_text(day.date)}
        if day.date == now.today { <span class="badge primary">"Today"</span> }
      </h1>
      <p>
        if day.is_over {
          "This day is over, so it can't be changed. "
          "It's checked against the present ratios and capacities, so it isn't a record of that day. "
        }
        if day.is_too_far {
          "The last day that can be planned is {locale.date(day.last_day_to_plan, :long)}. "
        }
        if day.last_change is some(change) {
          "Last changed by {change.by}, "
          <RelativeTime at={change.at} is_past={true}/>
        } else {
          "Nothing has been planned for this day."
        }
      </p>
    </hgroup>
    <div class="row tools">
      <DayPager day={day}/>
      if not day.is_empty {
        <DayMenu day={day} may_plan={may_plan} on.open={on.open(value)}/>
      }
      if day.may_add and not day.rooms.is_empty() {
        <button class="primary wide-only" on.click={on.open(:new_shift(ShiftStart {}))}>
          <Icon name={icons.plus}/>"Add a shift"
        </button>
      }
    </div>
  </header>
}

// Another day opens on the same tab.
fn address_of(date: time.Date) -> Href { router.with_current_query("/days/{date}") }

view DayPager(day: DayView) {
  var is_typing = false

  // A date that's being typed changes with each digit, so this waits for the last one.
  action go_to(date: time.Date) {
    restart if running

    if @is_typing { await sleep(1s) }
    router.push(address_of(date))
  }

  <div class="row pager">
    if day.date.plus_days(-1) is some(previous) {
      <a class="button icon" href={address_of(previous)} aria-label="Previous day">
        <Icon name={icons.chevron_left}/>
      </a>
    }
    <input
      type="date"
      aria-label="Date"
      value={day.date}
      on.keydown={@is_typing = true}
      on.change={go_to(value)}
    />
    if day.date.plus_days(1) is some(next) {
      <a class="button icon" href={address_of(next)} aria-label="Next day">
        <Icon name={icons.chevron_right}/>
      </a>
    }
  </div>
}

view DayMenu(day: DayView, may_plan: Bool, on.open: Editor) {
  live decision = calls.deciding_on(day.revision)

  action clear() {
    skip if running

    detail = "This removes all of its head counts, shifts, loans and merges."
    if await dialog.confirm(
      "Clear {day_text(day.date)}?",
      detail: detail,
      accept: "Clear",
      is_destructive: true,
    ) {
      await Server.copying.clear(day.date, @decision.seen)
    }
  }

  <Menu class="icon" aria-label="More">
    view label() { <Icon name={icons.ellipsis}/> }
    if may_plan {
      <MenuItem on.click={on.open(:copy_day)}>
        <Icon name={icons.copy_plus}/>"Copy to other days"
      </MenuItem>
    }
    <MenuItem on.click={Window.print()}><Icon name={icons.printer}/>"Print"</MenuItem>
    if day.may_change {
      <MenuItem on.click={clear()}><Icon name={icons.eraser}/>"Clear this day"</MenuItem>
    }
  </Menu>
}
