// Each room's day, drawn along the hours: its children, the adults that they need, and its shifts.
import icons { Icon }
import ../../share/ratios { AgeGroup, Ratios }
import ../../share/spans { Span }
import ../../src/days { DayView, RoomDay }
import ./editors { Editor }
import ./merge_cards { merge_text }
import ./shift_bars { bars_of, ShiftLanes }
import ./shift_form { ShiftStart }
import ./timeline { Axis, Block, percent, Track }
import ./wording { adults_text, children_text, more_adults_text }

pub view RoomChart(day: DayView, hours: Span, on.open: Editor) {
  live bars = bars_of(day.shifts)

  <div class="chart">
    <Axis hours={hours}/>
    for room in day.rooms {
      <div class="chart-row" role="group" aria-label={room.name}>
        <RoomHeading room={room} may_add={day.may_add} on.open={on.open(value)}/>
        <Track hours={hours} date={day.date}>
          for shortage in day.shortages if shortage.room == room.id key shortage.span.from {
            <Block span={shortage.span} within={hours} class="gap"></Block>
          }
          <MergeMarks day={day} room={room} hours={hours}/>
          <ChildrenBand room={room} hours={hours} ratios={day.ratios}/>
          <AdultsBand room={room} hours={hours}/>
          <ShiftLanes
            bars={@bars.filter(bar => bar.room == room.id)}
            hours={hours}
            label={:adult}
            may_change={day.may_change}
            on.pick={on.open(:shift(value))}
          />
        </Track>
      </div>
    }
  </div>
  <Legend ratios={day.ratios}/>
}

view RoomHeading(room: RoomDay, may_add: Bool, on.open: Editor) {
  <div class="chart-label">
    <h3>{room.name}</h3>
    <small class="muted">"Holds {room.capacity}"</small>
    if may_add {
      <button
        class="ghost small"
        aria-label="Children in {room.name}"
        on.click={on.open(:head_counts(room.id))}
      >
        <Icon name={icons.pencil}/>"Children"
      </button>
      <button
        class="ghost small"
        aria-label="Add a shift in {room.name}"
        on.click={on.open(:new_shift(ShiftStart { room: room.id }))}
      >
        <Icon name={icons.plus}/>"Shift"
      </button>
    }
  </div>
}

// Each block has the color of its youngest child, who sets the ratio.
view ChildrenBand(room: RoomDay, hours: Span, ratios: Ratios) {
  <div class="band children">
    for crowd in room.crowds key crowd.span.from {
      youngest = crowd.value.youngest() else continue
      ratio = ratios.for_group(youngest)
      <Block
        span={crowd.span}
        within={hours}
        class="crowd age-{youngest.name}"
        class.overfull={crowd.value.total() > room.capacity}
        data-tip="{crowd.span.text()}: {children_text(crowd.value)}, at 1:{ratio}"
      >
        <b>"{crowd.value.total()}"</b>
        <span class="if-roomy">" at 1:{ratio}"</span>
      </Block>
    }
  </div>
}

view MergeMarks(day: DayView, room: RoomDay, hours: Span) {
  for i, planned in day.merges key i {
    merge = planned.shown.merge
    if merge.host == room.id {
      <Block span={merge.span} within={hours} class="hosting"></Block>
    } else if merge.guests.has(room.id) {
      <Block
        span={merge.span}
        within={hours}
        class="moved-out"
        data-tip={merge_text(planned.shown)}
      >
        <Icon name={icons.merge}/>
        <span class="if-roomy">{planned.shown.host_name}</span>
      </Block>
    }
  }
}

// Each adult is one step of a stack. Those who are needed and there come first, and on top of them
// are any who are missing or spare.
view AdultsBand(room: RoomDay, hours: Span) {
  live steps =
    max(2, room.staffing.map(run => max(run.value.present, run.value.needed)).max() else 0)

  <div class="band adults" style.height="{min(@steps, 5) * 18}px">
    for run in room.staffing key run.span.from {
      (present, needed) = (run.value.present, run.value.needed)
      <Block
        span={run.span}
        within={hours}
        class="steps"
        data-tip="{run.span.text()}: {adults_text(present)}, {needed} needed"
      >
        if present > needed {
          <div class="spare" style.height="{percent(present - needed, @steps)}%">
            <span class="if-roomy">"{present - needed} spare"</span>
          </div>
        }
        if needed > present {
          <div
            class="missing"
            style.height="{percent(needed - present, @steps)}%"
            role="img"
            aria-label="{run.span.text()}: needs {more_adults_text(needed - present)}"
          >
            "+{needed - present}"
          </div>
        }
        if min(present, needed) > 0 {
          <div class="covered" style.height="{percent(min(present, needed), @steps)}%">
            "{min(present, needed)}"
            <span class="if-roomy">
              if min(present, needed) == 1 { " adult" } else { " adults" }
            </span>
          </div>
        }
      </Block>
    }
  </div>
}

view Legend(ratios: Ratios) {
  <div class="legend">
    <p>
      <b>"Adults"</b>
      <span><span class="key covered"></span>"Needed and there"</span>
      <span><span class="key missing"></span>"Missing"</span>
      <span><span class="key spare"></span>"Spare"</span>
      <span><span class="key pause"></span>"On a break"</span>
      <span><span class="key away"></span>"Lent out"</span>
      <span><span class="key borrowed"></span>"Borrowed"</span>
      <span><span class="key merged"></span>"Merged"</span>
    </p>
    <p>
      <b>"Youngest child"</b>
      for group in AgeGroup.all {
        <span class="age-{group.name}">
          <span class="swatch"></span>"{group.label} 1:{ratios.for_group(group)}"
        </span>
      }
    </p>
  </div>
}
