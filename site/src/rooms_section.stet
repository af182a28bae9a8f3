// The list of rooms, and the form that adds or edits one.
import calls
import drafts
import editing { Draft }
import icons { Icon }
import locale
import extra/data_table
import widgets/dialog
import ../../share/center { Capacity, Room, RoomId }
import ../../src/rooms { ListedRoom }
import ./form_parts { FormFooter, RemoveButton }
import ./layout { Field }

pub view RoomsSection(rooms: List<ListedRoom>, may_change: Bool) {
  var is_adding = false
  var edited_id: RoomId? = none
  live columns = [
    data_table.column("room.name", "Room"),
    data_table.column("room.capacity", "Capacity"),
    data_table.column("room.last_day", "In use"),
    data_table.actions_column("Edit", width: 80),
  ]
  live table = data_table.table(rooms, row => "{Int(row.id)}", @columns, is_paged: false)

  <section>
    <header>
      <h2>"Rooms"</h2>
      if may_change {
        <button class="primary" on.click={@is_adding = true}>
          <Icon name={icons.plus}/>"Add a room"
        </button>
      }
    </header>
    <data_table.Table table={@table} label="Rooms" empty="There are no rooms yet.">
      view cell(row, field) {
        match field {
          "room.last_day" => if row.room.last_day is some(day) {
            "Until {locale.date(day)}"
          } else {
            "Yes"
          }
          "actions" => if may_change {
            <button
              class="ghost small"
              aria-label="Edit {row.room.name}"
              on.click={@edited_id = row.id}
            >
              "Edit"
            </button>
          }
          else => "{@table.cell_text(row, field)}"
        }
      }
    </data_table.Table>
    if @is_adding { <NewRoomDialog on.close={@is_adding = false}/> }
    if rooms.first_where(row => row.id == @edited_id) is some(row) {
      <RoomDialog listed={row} on.close={@edited_id = none}/>
    }
  </section>
}

view NewRoomDialog(on.close) {
  var draft = Draft<Room>.blank()

  <dialog.Dialog aria-label="New room" on.close={on.close()}>
    <h2>"New room"</h2>
    <form
      edits={edit @draft}
      key={1}
      on.submit={
        _ = await Server.rooms.add(form)
        on.close()
      }
    >
      <Field label="Name" value={edit @draft.name} required autofocus autocomplete="off"/>
      <CapacityField capacity={edit @draft.capacity}/>
      <drafts.Autosave name="new room"/>
      <FormFooter submit_label="Add" on.close={on.close()}/>
    </form>
  </dialog.Dialog>
}

view RoomDialog(listed: ListedRoom, on.close) {
  var draft = Draft.of(listed.room)
  live decision = calls.deciding_on(listed.room)

  <dialog.Dialog aria-label="Edit room" on.close={on.close()}>
    <h2>{listed.room.name}</h2>
    <form
      edits={edit @draft}
      key={listed.id}
      on.submit={
        await Server.rooms.update(listed.id, form)
        on.close()
      }
    >
      <Field label="Name" value={edit @draft.name} required autocomplete="off"/>
      <CapacityField capacity={edit @draft.capacity}/>
      <Field label="Last day, if the room is closing" value={edit @draft.last_day} type="date"/>
      <drafts.Autosave name="room {Int(listed.id)}"/>
      <FormFooter on.close={on.close()}>
        <RemoveButton
          label="Delete"
          on.remove={await Server.rooms.delete(listed.id, @decision.seen)}
          on.close={on.close()}
        />
      </FormFooter>
    </form>
  </dialog.Dialog>
}

view CapacityField(edit capacity: Draft<Capacity>) {
  <Field label="Most children at once" value={edit @capacity} type="number" min="1" required/>
}
