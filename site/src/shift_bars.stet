// Shifts drawn as bars, with their breaks cut out.
import ../../share/center { ShiftId }
import ../../share/spans { Span }
import ../../src/days { ShiftView }
import ./timeline { Block }

pub type BarLabel = adult | room

pub view ShiftLanes(
  shifts: List<ShiftView>,
  hours: Span,
  label: BarLabel,
  may_change: Bool,
  on.pick: ShiftId,
) {
  for i, lane in lanes_of(shifts) key i {
    <div class="band lane">
      for shift in lane {
        <Block span={shift.span} within={hours} class="shift">
          for pause in shift.breaks key pause.from {
            <Block span={pause} within={shift.span} class="pause"></Block>
          }
          for move in shift.moves key move.span.from {
            <Block span={move.span} within={shift.span} class="merged"></Block>
          }
          if may_change {
            <button
              class="plain"
              aria-label={description(shift)}
              data-tip={description(shift)}
              on.click={on.pick(shift.id)}
            >
              <BarText shift={shift} label={label}/>
            </button>
          } else {
            <div
              role="img"
              tabindex="0"
              aria-label={description(shift)}
              data-tip={description(shift)}
            >
              <BarText shift={shift} label={label}/>
            </div>
          }
        </Block>
      }
    </div>
  }
}

view BarText(shift: ShiftView, label: BarLabel) {
  live name = if label is :adult { shift.adult_name } else { shift.room_name }
  live words = @name.cut(' ')

  // A short bar has space for just a first name.
  <b>
    {@words.0}
    if @words.1 is some(rest) { <b class="rest-of-name">" {rest}"</b> }
  </b>
  <span class="if-wide">" {shift.span.text()}"</span>
}

fn description(shift: ShiftView) -> Text {
  breaks = shift.breaks.map(pause => ", break {pause.text()}").join("")
  moves = shift.moves.map(move => ", merged into {move.host_name} {move.span.text()}").join("")
  "{shift.adult_name} in {shift.room_name}, {shift.span.text()}{breaks}{moves}"
}

// Puts each shift in the first lane that's free by then. They come in the order that they start.
fn lanes_of(shifts: [ShiftView]) -> List<List<ShiftView>> {
  var lanes = List<List<ShiftView>>()
  for shift in shifts {
    match lanes.find_where(lane => lane.all(earlier => earlier.span.to <= shift.span.from)) {
      some(free) => lanes[free].push(shift)
      none => lanes.push([shift])
    }
  }

  lanes
}
