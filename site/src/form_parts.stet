// What the dialogs' forms share.
import editing { Draft }
import ../../share/center { AdultId, RoomId }
import ../../src/days { RoomDay, ShiftView, StaffMember }

// A form's draft is kept until it's saved or reset, so Cancel resets it. `children` is for a
// `RemoveButton`.
pub view FormFooter(submit_label: Str = "Save", on.close, children: view()) {
  <footer>
    <button class="primary">{submit_label}</button>
    <button
      type="button"
      on.click={
        form.reset()
        on.close()
      }
    >
      "Cancel"
    </button>
    children()
  </footer>
}

// If the removal is refused, the dialog stays open with what was typed.
pub view RemoveButton(label: Str, on.remove, on.close) {
  <button
    type="button"
    class="ghost danger end"
    on.click={
      await on.remove()
      form.reset()
      await on.close()
    }
  >
    {label}
  </button>
}

// An adult who has one of the shifts in `same_time` is marked as busy, but can still be chosen.
pub view AdultSelect(
  adults: List<StaffMember>,
  same_time: List<ShiftView> = [],
  edit chosen: Draft<AdultId>,
) {
  <select value={edit @chosen} required>
    <option value="">"Choose someone"</option>
    for adult in adults {
      <option value={adult.id}>{option_text(adult, same_time)}</option>
    }
  </select>
}

fn option_text(adult: StaffMember, same_time: [ShiftView]) -> Text {
  other = same_time.first_where(shift => shift.details.adult == adult.id) else return adult.name
  "{adult.name} (busy in {other.room_name}, {other.span.text()})"
}

pub view RoomSelect(rooms: List<RoomDay>, edit chosen: Draft<RoomId>) {
  <select value={edit @chosen} required>
    <option value="">"Choose a room"</option>
    for room in rooms { <option value={room.id}>{room.name}</option> }
  </select>
}

// For a period or a break that isn't saved yet. A form tells rows apart by id, and a saved row's is
// its span's, so this is negative. It's random since kept typing may have rows from an earlier
// visit, which a counter would number the same.
pub fn new_row_id() -> Int { -1 - Random.below(1 << 50) }
