// Shifts drawn as bars, with their breaks and loans cut out. Each loan has a bar of its own.
import ../../share/center { RoomId, ShiftId }
import ../../share/spans { Minute, Span }
import ../../src/days { Move, ShiftLoan, ShiftView }
import ./timeline { Block }

pub type BarLabel = adult | room

pub data Bar {
  shift: ShiftId,
  is_loan: Bool = false,
  adult_name: Text,
  room: RoomId,
  room_name: Text,
  span: Span,
  breaks: List<Span> = [],
  away: List<Span> = [],
  moves: List<Move>,
  description: Text,
}

// A shift's loans are told apart by their starts. Its own bar goes by the shift alone, so that it
// keeps the focus when its times are edited.
fn Bar.identity(self) -> (ShiftId, Minute?) {
  (@shift, if @is_loan { @span.from } else { none })
}

// The loans come last, so that they don't push a shift out of its lane.
pub fn bars_of(shifts: [ShiftView]) -> List<Bar> {
  loans = shifts.flat_map(shift => shift.loans.map(lent => loan_bar(shift, lent)))
  shifts.map(shift_bar) + loans.sorted_by(bar => bar.span.from)
}

fn shift_bar(shift: ShiftView) -> Bar {
  breaks = shift.breaks.map(pause => ", break {pause.text()}").join("")
  loans = shift.loans.map(lent => ", lent to {lent.room_name} {lent.loan.span.text()}").join("")
  Bar {
    shift: shift.id,
    adult_name: shift.adult_name,
    room: shift.details.room,
    room_name: shift.room_name,
    span: shift.span,
    breaks: shift.breaks,
    away: shift.loans.map(lent => lent.loan.span),
    moves: shift.moves,
    description: "{shift.adult_name} in {shift.room_name}, {shift.span.text()}{breaks}{loans}{moves_text(shift.moves)}",
  }
}

fn loan_bar(shift: ShiftView, lent: ShiftLoan) -> Bar {
  place = "{lent.room_name}, {lent.loan.span.text()}"
  Bar {
    shift: shift.id,
    is_loan: true,
    adult_name: shift.adult_name,
    room: lent.loan.room,
    room_name: lent.room_name,
    span: lent.loan.span,
    moves: lent.moves,
    description: "{shift.adult_name} in {place}, on loan from {shift.room_name}{moves_text(lent.moves)}",
  }
}

fn moves_text(moves: [Move]) -> Text {
  moves.map(move => ", merged into {move.host_name} {move.span.text()}").join("")
}

pub view ShiftLanes(
  bars: List<Bar>,
  hours: Span,
  label: BarLabel,
  may_change: Bool,
  on.pick: ShiftId,
) {
  for i, lane in lanes_of(bars) key i {
    <div class="band lane">
      for bar in lane key bar.identity() {
        <Block span={bar.span} within={hours} class="shift" class.borrowed={bar.is_loan}>
          for pause in bar.breaks key pause.from {
            <Block span={pause} within={bar.span} class="pause"></Block>
          }
          for span in bar.away key span.from {
            <Block span={span} within={bar.span} class="away"></Block>
          }
          for move in bar.moves key move.span.from {
            <Block span={move.span} within={bar.span} class="merged"></Block>
          }
          if may_change {
            <button
              class="plain"
              aria-label={bar.description}
              data-tip={bar.description}
              on.click={on.pick(bar.shift)}
            >
              <BarText bar={bar} label={label}/>
            </button>
          } else {
            <div role="img" tabindex="0" aria-label={bar.description} data-tip={bar.description}>
              <BarText bar={bar} label={label}/>
            </div>
          }
        </Block>
      }
    </div>
  }
}

view BarText(bar: Bar, label: BarLabel) {
  live name = if label is :adult { bar.adult_name } else { bar.room_name }
  live words = @name.cut(' ')

  // A short bar has space for just a first name.
  <b>
    {@words.0}
    if @words.1 is some(rest) { <b class="rest-of-name">" {rest}"</b> }
  </b>
  <span class="if-wide">" {bar.span.text()}"</span>
}

// Puts each bar in the first lane that's free for it.
fn lanes_of(bars: [Bar]) -> List<List<Bar>> {
  var lanes = List<List<Bar>>()
  for bar in bars {
    match lanes.find_where(lane => lane.all(other => not other.span.overlaps(bar.span))) {
      some(free) => lanes[free].push(bar)
      none => lanes.push([bar])
    }
  }

  lanes
}
