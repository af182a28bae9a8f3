// The form for the children who are expected in a room, with a row for each part of the day.
import drafts
import editing { Draft }
import icons { Icon }
import locale
import time
import widgets/dialog
import ../../share/ratios { AgeGroup }
import ../../share/spans
import ../../src/days { RoomDay }
import ../../src/head_counts { Count, CountRow }
import ./form_parts { FormFooter, new_row_id }

pub view HeadCountDialog(date: time.Date, room: RoomDay, on.close) {
  var draft = Draft.of(room.sheet)

  // A new row carries on from the last, since most of the children will still be there.
  fn add_row() {
    last = @draft.rows.last()?.value()
    from = last?.to else spans.time_at(8 * 60)
    blank = CountRow { id: 0, from, to: from }
    end = spans.time_at(min(max(spans.minute_of(from) + 60, 17 * 60), spans.minutes_in_day - 1))
    @draft.rows.add().set(CountRow { ..(last else blank), id: new_row_id(), from, to: end })
  }

  <dialog.Dialog aria-label="Head counts" class="wide-dialog" on.close={on.close()}>
    <hgroup>
      <h2>"Children in {room.name}"</h2>
      <p>"{locale.date(date, :full)}. The room holds {room.capacity}."</p>
    </hgroup>
    <form
      edits={edit @draft}
      key={(date, room.id)}
      on.submit={
        await Server.head_counts.set(date, room.id, form)
        on.close()
      }
    >
      if @draft.rows.is_empty() {
        <p class="empty">
          "No children are expected. Add a period for each part of the day that has a different count."
        </p>
      }
      for i, _row in @draft.rows {
        <RowFields number={i + 1} row={edit @draft.rows[i]} on.remove={_ = @draft.rows.remove(i)}/>
      }
      <div>
        <button type="button" on.click={add_row()}><Icon name={icons.plus}/>"Add a period"</button>
      </div>
      <drafts.Autosave name="head counts {Int(room.id)}"/>
      <FormFooter on.close={on.close()}/>
    </form>
  </dialog.Dialog>
}

view RowFields(number: Int, edit row: Draft<CountRow>, on.remove) {
  <div class="count-row">
    <div class="time">
      <label>
        <span>"From"</span> <input
          type="time"
          aria-label="Start of period {number}"
          value={edit @row.from}
          required
        />
      </label>
    </div>
    <div class="time">
      <label>
        <span>"To"</span> <input
          type="time"
          aria-label="End of period {number}"
          value={edit @row.to}
          required
        />
      </label>
    </div>
    <CountField group={:infants} number={number} count={edit @row.infants}/>
    <CountField group={:toddlers} number={number} count={edit @row.toddlers}/>
    <CountField group={:twos} number={number} count={edit @row.twos}/>
    <CountField group={:preschool} number={number} count={edit @row.preschool}/>
    <CountField group={:school_age} number={number} count={edit @row.school_age}/>
    <button
      type="button"
      class="ghost icon"
      aria-label="Remove period {number}"
      on.click={on.remove()}
    >
      <Icon name={icons.x}/>
    </button>
  </div>
}

view CountField(group: AgeGroup, number: Int, edit count: Draft<Count?>) {
  <div class="age-{group.name}">
    <label>
      <span><span class="swatch"></span>{group.label}</span>
      <input inputmode="numeric" aria-label="{group.label} in period {number}" value={edit @count}/>
    </label>
  </div>
}
