// The list beside the chart, of what needs attention and what would fix it.
import icons { Icon }
import ../../share/spans { length_text }
import ../../src/day_plan { Loan }
import ../../src/days { DayView }
import ../../src/problems { Shortage }
import ./editors { Editor }
import ./loan_cards { PlannedLoanCard, SuggestedLoan }
import ./merge_cards { PlannedMergeCard, SuggestedMerge }
import ./shift_form { ShiftStart }
import ./wording { more_adults_text }

const merges_shown_at_first = 2

pub view ProblemList(day: DayView, on.open: Editor) {
  <aside class="stack problems" aria-label="Shortages, loans and merges" tabindex="-1">
    if not day.overflows.is_empty() { <h2>"Overfull"</h2> }
    for overflow in day.overflows key (overflow.room, overflow.span.from) {
      <p class="alert warning overflow">
        "{overflow.room_name} has {overflow.extra.with_noun("child", "children")} more than it holds, {overflow.span.text()}."
      </p>
    }
    <h2>"Shortages"</h2>
    for shortage in day.shortages key (shortage.room, shortage.span.from) {
      <ShortageCard day={day} shortage={shortage} on.open={on.open(value)}/>
    }
    if day.most_children == 0 {
      <p class="empty">"Once there are head counts, any shortages will be listed here."</p>
    } else if day.shortages.is_empty() {
      <p class="alert success">
        <Icon name={icons.circle_check}/>"Every room has enough adults all day."
      </p>
    }
    if not day.loans.is_empty() { <h2>"Planned loans"</h2> }
    for planned in day.loans key (planned.shift, planned.shown.loan) {
      <PlannedLoanCard date={day.date} planned={planned} may_change={day.may_change}/>
    }
    if not day.merges.is_empty() { <h2>"Planned merges"</h2> }
    for planned in day.merges key planned.shown.merge {
      <PlannedMergeCard date={day.date} planned={planned} may_change={day.may_change}/>
    }
    if day.may_add and not day.shifts.is_empty() {
      <button on.click={on.open(:new_loan(none))}>
        <Icon name={icons.arrow_right_left}/>"Lend an adult"
      </button>
    }
  </aside>
}

view ShortageCard(day: DayView, shortage: Shortage, on.open: Editor) {
  live place = "{shortage.room_name}, {shortage.span.text()}"
  var shows_all = false
  live shown = if @shows_all {
    shortage.merges.size
  } else {
    min(shortage.merges.size, merges_shown_at_first)
  }

  <article class="card shortage">
    <header>
      <div>
        <h3>{shortage.room_name}</h3>
        <small class="muted">
          "{shortage.span.text()} · {length_text(shortage.span.minutes())}"
        </small>
      </div>
      <span class="badge danger">"Needs {more_adults_text(shortage.missing)}"</span>
    </header>
    if not shortage.loans.is_empty() or not shortage.merges.is_empty() {
      <p>"Suggestions only, not in the plan. Two may not work together."</p>
    }
    if shortage.loans.is_empty() { <p class="muted">"Nobody is spare to lend."</p> }
    for offer in shortage.loans key offer.adult {
      <SuggestedLoan date={day.date} shortage={shortage} shown={offer} may_add={day.may_add}/>
    }
    if shortage.merges.is_empty() {
      <p class="muted">"No merge of two or three rooms would cover this."</p>
    }
    for offer in shortage.merges[..@shown] key offer.merge {
      <SuggestedMerge date={day.date} shown={offer} may_add={day.may_add}/>
    }
    if @shown < shortage.merges.size or day.may_add {
      <footer>
        if @shown < shortage.merges.size {
          <button class="ghost small" on.click={@shows_all = true}>
            {(shortage.merges.size - @shown).with_noun("more merge", "more merges")}
          </button>
        }
        if day.may_add and not shortage.loans.is_empty() {
          <button
            class="ghost small"
            aria-label="Lend by hand to {@place}"
            on.click={on.open(:new_loan(Loan { room: shortage.room, span: shortage.span }))}
          >
            <Icon name={icons.arrow_right_left}/>"Lend by hand"
          </button>
        }
        if day.may_add {
          <button
            class="ghost small"
            aria-label="Add cover in {@place}"
            on.click={on.open(:new_shift(ShiftStart { room: shortage.room, span: shortage.span }))}
          >
            <Icon name={icons.user_plus}/>"Add cover"
          </button>
        }
      </footer>
    }
  </article>
}
