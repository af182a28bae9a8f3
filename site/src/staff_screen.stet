// The staff list, and the forms that add someone to it or edit their entry.
import avatar { Avatar }
import calls
import editing { Draft }
import locale
import extra/data_table
import widgets/dialog
import ../../share/center { AdultId }
import ../../src/account
import ../../src/adults { ListedAdult }
import ./layout { Field, Shell }

view StaffScreen() at "/staff" in Shell {
  live me = await Server.account.me()
  live staff = await Server.adults.list()
  var edited_id: AdultId? = none
  live columns = [
    data_table.column("adult.name", "Name"),
    data_table.column("adult.last_day", "On the staff"),
    data_table.actions_column("Edit", width: 80),
  ]
  live table =
    data_table.table(@staff, row => "{Int(row.id)}", @columns, default_sort: "adult.name")

  <title>"Staff"</title>
  <main class="flow">
    <header>
      <hgroup>
        <h1>"Staff"</h1>
        <p>"The adults who can be given shifts. They don't need an account."</p>
      </hgroup>
      if @me.may_plan { <NewAdultForm/> }
    </header>
    <data_table.DataTable table={@table} label="Staff" empty="Nobody is on the staff list yet.">
      view cell(row, field) {
        match field {
          "adult.name" => <span class="person">
            <Avatar name={row.adult.name} aria-hidden="true"/><span>{row.adult.name}</span>
          </span>
          "adult.last_day" => if row.adult.last_day is some(day) {
            "Until {locale.date(day)}"
          } else {
            "Yes"
          }
          else => if @me.may_plan {
            <button
              class="ghost small"
              aria-label="Edit {row.adult.name}"
              on.click={@edited_id = row.id}
            >
              "Edit"
            </button>
          }
        }
      }
    </data_table.DataTable>
    if @staff.first_where(row => row.id == @edited_id) is some(row) {
      <AdultDialog listed={row} on.close={@edited_id = none}/>
    }
  </main>
}

view NewAdultForm() {
  <form
    class="row"
    on.submit={
      _ = await Server.adults.add(form)
      form.reset()
    }
  >
    <div>
      <input name="name" aria-label="New name" placeholder="Full name" required autocomplete="off"/>
    </div>
    <button class="primary">"Add to staff"</button>
  </form>
}

view AdultDialog(listed: ListedAdult, on.close) {
  var draft = Draft.of(listed.adult)
  live decision = calls.deciding_on(listed.adult)

  <dialog.Dialog aria-label="Edit staff member" on.close={on.close()}>
    <h2>{listed.adult.name}</h2>
    <form
      edits={edit @draft}
      key={listed.id}
      on.submit={
        await Server.adults.update(listed.id, form)
        on.close()
      }
    >
      <Field label="Full name" value={edit @draft.name} required autocomplete="off"/>
      <Field label="Last day, if they're leaving" value={edit @draft.last_day} type="date"/>
      if @draft.last_day.value() is some(day) and day != listed.adult.last_day {
        <p class="alert warning">
          "Saving takes their shifts after {locale.date(day, :full)} off the plan."
        </p>
      }
      <footer>
        <button class="primary">"Save"</button>
        <button type="button" on.click={on.close()}>"Cancel"</button>
        <button
          type="button"
          class="ghost danger end"
          on.click={
            await Server.adults.delete(listed.id, @decision.seen)
            await on.close()
          }
        >
          "Delete"
        </button>
      </footer>
    </form>
  </dialog.Dialog>
}
