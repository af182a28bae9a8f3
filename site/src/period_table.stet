// The day in figures, with a row for each stretch in which a room's children and adults stay the
// same.
import fields
import extra/data_table
import ../../share/load { Load }
import ../../share/spans { Span }
import ../../src/days { DayView, RoomDay }
import ./wording { children_text }

data Period {
  room: Text,
  span: Span,
  children: Int,
  ages: Text,
  ratio: Int?,
  needed: Int,
  adults: Int,
  missing: Int,
  shown: CellTexts,
}

// These columns are sorted by a number, but are drawn and searched as this text.
data CellTexts { time: Text, ratio: Text, missing: Text }

Period is fields.Fields { writes_null = true }

pub view PeriodTable(day: DayView) {
  live periods =
    day.rooms.flat_map(room => room.loads.map(run => period_of(day, room, run.span, run.value)))
  live columns = [
    data_table.column("room", "Room", filter: true, width: 120),
    data_table.column("span.from", "Time", width: 170, searchable: false, also_shows: [
      "shown.time",
    ]),
    data_table.column("children", "Children", width: 100),
    data_table.column("ages", "Ages", sortable: false, width: 230, cell_class: "wrap"),
    data_table.column("ratio", "Ratio", width: 80, searchable: false, also_shows: ["shown.ratio"]),
    data_table.column("needed", "Needed", width: 90),
    data_table.column("adults", "There", width: 80),
    data_table.column("missing", "Missing", width: 90, searchable: false, also_shows: [
      "shown.missing",
    ]),
  ]
  live table = data_table.table(
    @periods,
    period => "{period.room} {period.span.from}",
    @columns,
    is_paged: false,
  )

  <data_table.DataTable table={@table} label="Periods" empty="Nobody is in any room on this day.">
    view cell(period, field) {
      match field {
        "span.from" => "{period.shown.time}"
        "ratio" => "{period.shown.ratio}"
        "missing" => if period.missing > 0 {
          <span class="badge danger">"{period.shown.missing}"</span>
        }
        else => "{@table.cell_text(period, field)}"
      }
    }
  </data_table.DataTable>
}

fn period_of(day: DayView, room: RoomDay, span: Span, load: Load) -> Period {
  ratio = load.children.youngest().map(group => day.ratios.for_group(group))
  missing = load.adults_missing(day.ratios)
  Period {
    room: room.name,
    span,
    children: load.children.total(),
    ages: children_text(load.children),
    ratio,
    needed: day.ratios.adults_needed(load.children),
    adults: load.adults,
    missing,
    shown: CellTexts {
      time: span.text(),
      ratio: if ratio is some(children) { "1:{children}" } else { "" },
      missing: if missing > 0 { "{missing}" } else { "" },
    },
  }
}
