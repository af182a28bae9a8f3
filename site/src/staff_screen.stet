// The staff list, and the forms that add someone to it or edit their entry.
import avatar { Avatar }
import calls
import drafts
import editing { Draft }
import fields
import locale
import time
import extra/data_table
import widgets/dialog
import ../../share/center { AdultId }
import ../../share/spans { length_text }
import ../../src/account
import ../../src/adults { ListedAdult }
import ../../src/weeks
import ./form_parts { FormFooter, RemoveButton }
import ./layout { Field, Shell }
import ./now

data StaffRow { id: AdultId, name: Text, minutes: Int?, last_day: time.Date? }

StaffRow is fields.Fields { writes_null = true }

view StaffScreen() at "/staff" in Shell {
  live me = await Server.account.me()
  live staff = await Server.adults.list()
  var edited_id: AdultId? = none

  <title>"Staff"</title>
  <main class="flow">
    <header>
      <hgroup>
        <h1>"Staff"</h1>
        <p>"The adults who can be given shifts. They don't need an account."</p>
      </hgroup>
      if @me.may_plan { <NewAdultForm/> }
    </header>
    <StaffTable staff={@staff} may_change={@me.may_plan} on.pick={@edited_id = value}/>
    if @staff.first_where(row => row.id == @edited_id) is some(row) {
      <AdultDialog listed={row} on.close={@edited_id = none}/>
    }
  </main>
}

view StaffTable(staff: List<ListedAdult>, may_change: Bool, on.pick: AdultId) {
  live worked = Server.weeks.time_worked(now.today)
  live rows = staff.map(listed => StaffRow {
    id: listed.id,
    name: listed.adult.name,
    minutes: @worked?.first_where(total => total.adult == listed.id)?.minutes,
    last_day: listed.adult.last_day,
  })

  live columns = [
    data_table.column("name", "Name"),
    data_table.column("minutes", "Hours this week, without breaks", searchable: false),
    data_table.column("last_day", "On the staff"),
    data_table.actions_column("Edit", width: 80),
  ]
  live table = data_table.table(@rows, row => "{Int(row.id)}", @columns, default_sort: "name")

  <data_table.DataTable table={@table} label="Staff" empty="Nobody is on the staff list yet.">
    view cell(row, field) {
      match field {
        "name" => <span class="person">
          <Avatar name={row.name} aria-hidden="true"/><span>{row.name}</span>
        </span>
        "minutes" => if row.minutes is some(minutes) { "{length_text(minutes)}" }
        "last_day" => if row.last_day is some(day) { "Until {locale.date(day)}" } else { "Yes" }
        else => if may_change {
          <button class="ghost small" aria-label="Edit {row.name}" on.click={on.pick(row.id)}>
            "Edit"
          </button>
        }
      }
    }
  </data_table.DataTable>
}

view NewAdultForm() {
  <form
    class="row"
    on.submit={
      _ = await Server.adults.add(form)
      form.reset()
    }
  >
    <div>
      <input name="name" aria-label="New name" placeholder="Full name" required autocomplete="off"/>
    </div>
    <button class="primary">"Add to staff"</button>
  </form>
}

view AdultDialog(listed: ListedAdult, on.close) {
  var draft = Draft.of(listed.adult)
  live decision = calls.deciding_on(listed.adult)

  <dialog.Dialog aria-label="Edit staff member" on.close={on.close()}>
    <h2>{listed.adult.name}</h2>
    <form
      edits={edit @draft}
      key={listed.id}
      on.submit={
        await Server.adults.update(listed.id, form)
        on.close()
      }
    >
      <Field label="Full name" value={edit @draft.name} required autocomplete="off"/>
      <Field label="Last day, if they're leaving" value={edit @draft.last_day} type="date"/>
      if @draft.last_day.value() is some(day) and day != listed.adult.last_day {
        <p class="alert warning">
          "Saving takes their shifts after {locale.date(day, :full)} off the plan."
        </p>
      }
      <drafts.Autosave name="adult {Int(listed.id)}"/>
      <FormFooter on.close={on.close()}>
        <RemoveButton
          label="Delete"
          on.remove={await Server.adults.delete(listed.id, @decision.seen)}
          on.close={on.close()}
        />
      </FormFooter>
    </form>
  </dialog.Dialog>
}
