// A card for each day of a week, with each room's day in miniature.
import icons { Icon }
import locale
import time
import ../../share/spans { Span }
import ../../src/weeks { DayOutline, RoomOutline }
import ./layout { Shell }
import ./now
import ./timeline
import ./timeline { Block }
import ./wording { day_text, more_adults_text }

view WeekScreen(date: time.Date) at "/weeks/{date}" in Shell {
  live week = await Server.weeks.get(date)
  live hours = timeline.hours_around(
    @week.flat_map(day => day.rooms.flat_map(room => copy room.with_children))
  )

  <title>"Week of {locale.date(date.monday())}"</title>
  <main class="flow">
    <header>
      <hgroup>
        <h1>"Week of {locale.date(date.monday())}"</h1>
        <p>
          "Each bar runs {@hours.text()}. It's green while the room is covered, and red while it's short."
          if @week.any(day => day.is_over) {
            " A day that's over is checked against the present ratios and capacities, so it isn't a record of that day."
          }
        </p>
      </hgroup>
      <div class="row pager">
        if date.plus_days(-7) is some(previous) {
          <a class="button icon" href="/weeks/{previous}" aria-label="Previous week">
            <Icon name={icons.chevron_left}/>
          </a>
        }
        <a class="button" href="/weeks/{now.today}">"This week"</a>
        if date.plus_days(7) is some(next) {
          <a class="button icon" href="/weeks/{next}" aria-label="Next week">
            <Icon name={icons.chevron_right}/>
          </a>
        }
      </div>
    </header>
    <div class="week">
      for day in @week { <DayCard day={day} hours={@hours}/> }
    </div>
  </main>
}

view DayCard(day: DayOutline, hours: Span) {
  live shortages = day.rooms.sum(room => room.shortages.size)

  <a
    class="card day-card"
    class.unplanned={day.is_empty}
    href="/days/{day.date}"
    aria-current={if day.date == now.today { "date" }}
  >
    <div class="row">
      <h2>{day_text(day.date)}</h2>
      if day.is_empty {
        <span class="badge">"No plan"</span>
      } else if @shortages > 0 {
        <span class="badge danger">{@shortages.with_noun("shortage", "shortages")}</span>
      } else if day.rooms.all(room => room.with_children.is_empty()) {
        <span class="badge">"No head counts"</span>
      } else {
        <span class="badge success">"Covered"</span>
      }
      if day.rooms.any(room => room.is_ever_overfull) {
        <span class="badge warning">"Overfull"</span>
      }
    </div>
    if not day.is_empty {
      for room in day.rooms { <RoomStrip room={room} hours={hours}/> }
    }
  </a>
}

view RoomStrip(room: RoomOutline, hours: Span) {
  <div class="strip">
    <small>{room.name}</small>
    <div class="band">
      for span in room.with_children key span.from {
        <Block span={span} within={hours} class="covered"></Block>
      }
      for shortage in room.shortages key shortage.span.from {
        <Block
          span={shortage.span}
          within={hours}
          class="missing"
          data-tip="{shortage.span.text()}: needs {more_adults_text(shortage.value)}"
        ></Block>
      }
    </div>
  </div>
}
