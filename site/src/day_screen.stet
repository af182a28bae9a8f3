// One day's plan.
import icons { Icon }
import locale
import router
import time
import widgets/relative_time { RelativeTime }
import ../../src/days { DayView }
import ./editors { Editor, OpenEditor }
import ./layout { Shell }
import ./now
import ./room_chart { RoomChart }
import ./timeline

view Home() at "/" in Shell {
  task go_to_today { router.replace("/days/{now.today}") }
}

view DayScreen(date: time.Date) at "/days/{date}" in Shell {
  live day = await Server.days.get(date)
  live hours = timeline.hours_around(@day.rooms.flat_map(room => room.staffing.map(run => run.span)))
  var editor: Editor? = none

  <title>{locale.date(date)}</title>
  <main class="flow planner">
    <DayHeader day={@day}/>
    if @day.rooms.is_empty() {
      <NoRooms/>
    } else {
      <RoomChart day={@day} hours={@hours} on.open={@editor = value}/>
    }
    if @editor is some(editor) { <OpenEditor day={@day} editor={editor} on.close={@editor = none}/> }
  </main>
}

view DayHeader(day: DayView) {
  <header>
    <hgroup>
      <h1>
        "{locale.date(day.date, :weekday)}, {locale.date(day.date, :month_and_day)}"
        if day.date == now.today { <span class="badge primary">"Today"</span> }
      </h1>
      <p>
        if day.is_over { "This day is over, so it can't be changed. " }
        if day.last_change is some(change) {
          "Last changed by {change.by}, "
          <RelativeTime at={change.at} is_past={true}/>
        } else {
          "Nothing has been planned for this day."
        }
      </p>
    </hgroup>
    <div class="row pager">
      if day.date.plus_days(-1) is some(previous) {
        <a class="button icon" href="/days/{previous}" aria-label="Previous day"><Icon name={icons.chevron_left}/></a>
      }
      <input type="date" aria-label="Date" value={day.date} on.change={router.push("/days/{value}")}/>
      if day.date.plus_days(1) is some(next) {
        <a class="button icon" href="/days/{next}" aria-label="Next day"><Icon name={icons.chevron_right}/></a>
      }
    </div>
  </header>
}

view NoRooms() {
  <div class="empty">
    <Icon name={icons.house}/>
    <h2>"There are no rooms yet"</h2>
    <p>"The director adds the rooms and sets the ratios. Then each day can be planned here."</p>
    <a class="button" href="/center">"Go to the center's setup"</a>
  </div>
}
