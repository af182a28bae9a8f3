// One day's plan.
import icons { Icon }
import locale
import router
import time
import widgets/tabs
import ../../share/spans { length_text, Span }
import ../../src/account
import ../../src/copying
import ../../src/days { DayView }
import ../../src/sample
import ./day_header { DayHeader }
import ./editors { Editor, OpenEditor }
import ./layout { Shell }
import ./now
import ./period_table { PeriodTable }
import ./problem_list { ProblemList }
import ./room_chart { RoomChart }
import ./staff_chart { StaffChart }
import ./timeline
import ./wording { day_text }

view Home() at "/" in Shell {
  task go_to_today { router.replace("/days/{now.today}") }
}

table Tab | label: Str {
  rooms   | "By room"
  adults  | "By adult"
  figures | "In figures"
}

view DayScreen(date: time.Date, edit tab: Tab = :rooms) at "/days/{date}" in Shell {
  live me = await Server.account.me()
  live day = await Server.days.get(date)
  live hours = timeline.hours_around(spans_in(@day))
  var editor: Editor? = none

  <title>{locale.date(date)}</title>
  <main class="flow">
    <DayHeader day={@day} may_plan={@me.may_plan} on.open={@editor = value}/>
    if @day.rooms.is_empty() {
      <NoRooms may_load_sample={@me.may_direct and @day.adults.is_empty()}/>
    } else {
      if not @day.is_empty {
        <DayFigures day={@day}/>
      } else if @day.may_add and @day.day_to_copy is some(source) {
        <CopyOffer source={source} date={date}/>
      }
      <div class="day">
        <div class="stack">
          <tabs.Tabs
            id="charts"
            aria-label="Charts"
            items={Tab.all}
            selected={@tab}
            on.select={@tab = value}
          >
            view label(item) { {item.label} }
          </tabs.Tabs>
          <tabs.Panel id="charts" class="stack">
            match @tab {
              :rooms => <RoomChart day={@day} hours={@hours} on.open={@editor = value}/>
              :figures => <PeriodTable day={@day}/>
              :adults => <StaffChart day={@day} hours={@hours} on.open={@editor = value}/>
            }
          </tabs.Panel>
        </div>
        <ProblemList day={@day} on.open={@editor = value}/>
      </div>
    }
    if @editor is some(editor) {
      <OpenEditor day={@day} editor={editor} on.close={@editor = none}/>
    }
  </main>
}

fn spans_in(day: DayView) -> List<Span> {
  day.rooms.flat_map(room => room.crowds.map(run => run.span))
    + day.shifts.map(shift => shift.span)
    + day.merges.map(planned => planned.shown.merge.span)
}

view CopyOffer(source: time.Date, date: time.Date) {
  <div class="alert copy-offer">
    <span>"Start from an earlier day, or enter each room's children and shifts below."</span>
    <button on.click={await Server.copying.copy_day(source, [date])}>
      "Copy {day_text(source)}"
    </button>
  </div>
}

view DayFigures(day: DayView) {
  live minutes_missing = day.shortages.sum(shortage => shortage.missing * shortage.span.minutes())

  <dl class="stats figures">
    <div>
      <dt>"Shortages"</dt>
      <dd class.danger={not day.shortages.is_empty()}>"{day.shortages.size}"</dd>
    </div>
    <div><dt>"Adult time missing"</dt><dd>{length_text(@minutes_missing)}</dd></div>
    <div><dt>"Most children at once"</dt><dd>"{day.most_children}"</dd></div>
    <div>
      <dt>"Adults working"</dt>
      <dd>"{Set.of(day.shifts.map(shift => shift.details.adult)).size}"</dd>
    </div>
  </dl>
}

view NoRooms(may_load_sample: Bool) {
  <div class="empty">
    <Icon name={icons.house}/>
    <h2>"There are no rooms yet"</h2>
    <p>"The director adds the rooms and sets the ratios. Then each day can be planned here."</p>
    <div class="row">
      <a class="button primary" href="/center">"Go to the center's setup"</a>
      if may_load_sample {
        <button on.click={await Server.sample.load(now.today)}>"Load a sample center"</button>
      }
    </div>
  </div>
}
