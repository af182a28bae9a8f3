// A merge that's suggested, and one that's in the plan.
import locale
import time
import ../../src/days { PlannedMerge }
import ../../src/merging
import ../../src/problems { MergeView }

pub view SuggestedMerge(date: time.Date, shown: MergeView, may_add: Bool) {
  <div class="merge">
    <MergeText verb="Could move" shown={shown}/>
    if may_add {
      <button
        class="small"
        aria-label={merge_text(shown)}
        on.click={await Server.merging.add(date, shown.merge)}
      >
        "Merge"
      </button>
    }
  </div>
}

pub view PlannedMergeCard(date: time.Date, planned: PlannedMerge, may_change: Bool) {
  <article class="card planned-merge">
    <header>
      <h3>{planned.shown.merge.span.text()}</h3>
      if not planned.still_works { <span class="badge danger">"No longer works"</span> }
    </header>
    <div class="merge">
      <MergeText verb="Move" shown={planned.shown}/>
      if may_change {
        <button
          class="small"
          aria-label="Undo: {merge_text(planned.shown)}"
          on.click={await Server.merging.remove(date, planned.shown.merge)}
        >
          "Undo"
        </button>
      }
    </div>
  </article>
}

view MergeText(verb: Str, shown: MergeView) {
  <div>
    <p>"{verb} " <b>{locale.list(shown.guest_names)}</b> " into " <b>{shown.host_name}</b></p>
    <small class="muted">
      "Fills {shown.most_children} of {shown.capacity} places"
      if shown.strictest_ratio is some(ratio) { ", at 1:{ratio}" }
    </small>
  </div>
}

pub fn merge_text(shown: MergeView) -> Text {
  "Move {locale.list(shown.guest_names)} into {shown.host_name}, {shown.merge.span.text()}"
}
