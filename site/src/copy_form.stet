// The form that copies a day to others.
import locale
import time
import widgets/dialog
import widgets/toasts
import ../../src/copying
import ./now
import ./wording { day_text }

pub view CopyDialog(source: time.Date, is_too_far: Bool, on.close) {
  live first = if source < now.today or is_too_far { now.today } else { source }
  live targets = Server.copying.targets(@first.monday())

  // A ticked day that someone else then plans is still sent, so it has to be possible to untick it.
  var ticked = Set<time.Date>()

  action copy_to(dates: List<time.Date>) {
    skip if running

    await Server.copying.copy_day(source, dates)
    toasts.show("Copied to {dates.size.with_noun("day", "days")}", kind: :success)
    await on.close()
  }

  <dialog.Dialog aria-label="Copy this day" class="copy-dialog" on.close={on.close()}>
    <hgroup>
      <h2>"Copy {day_text(source)} to…"</h2>
      <p>
        "This copies the head counts, shifts and breaks, but not the loans or merges. Days that have a plan can't be chosen."
      </p>
    </hgroup>
    <form on.submit={copy_to(form)}>
      <fieldset name="dates" class="calendar" aria-label="Days">
        for target in @targets else [] {
          <label style.grid-column="{time.days_between(target.date.monday(), target.date) + 1}">
            <small>{locale.date(target.date, :short_weekday)}</small>
            <span>{locale.date(target.date, :month_and_day)}</span>
            <input
              type="checkbox"
              name="dates"
              value="{target.date}"
              aria-label={day_text(target.date)}
              checked={@ticked.has(target.date)}
              disabled={target.has_plan and not @ticked.has(target.date)}
              on.change={
                if checked { @ticked.add(target.date) } else { @ticked.swap_remove(target.date) }
              }
            />
          </label>
        }
      </fieldset>
      <footer>
        <button class="primary">"Copy"</button>
        <button type="button" on.click={on.close()}>"Cancel"</button>
      </footer>
    </form>
  </dialog.Dialog>
}
