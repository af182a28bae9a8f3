// A loan that's suggested, and one that's in the plan.
import locale
import time
import ../../share/spans { time_at }
import ../../src/days { PlannedLoan }
import ../../src/lending { LoanDetails }
import ../../src/problems { LoanView, Shortage }
import ./wording { more_adults_text }

pub view SuggestedLoan(date: time.Date, shortage: Shortage, shown: LoanView, may_add: Bool) {
  <div class="loan">
    <div>
      <p>"Could lend " <Lender shown={shown}/></p>
      <small class="muted">
        {shown.loan.span.text()}
        if shown.loan.span != shortage.span { ", covers only part of the time" }
        if shortage.missing > 1 { ". Still needs {more_adults_text(shortage.missing - 1)}" }
      </small>
    </div>
    if may_add {
      <button
        class="small"
        aria-label={loan_text(shown)}
        on.click={await Server.lending.add(date, details_of(shown))}
      >
        "Lend"
      </button>
    }
  </div>
}

fn details_of(shown: LoanView) -> LoanDetails {
  LoanDetails {
    adult: shown.adult,
    room: shown.loan.room,
    from: time_at(shown.loan.span.from),
    to: time_at(shown.loan.span.to),
  }
}

pub view PlannedLoanCard(date: time.Date, planned: PlannedLoan, may_change: Bool) {
  <article class="card planned-loan">
    <header>
      <h3>{planned.shown.loan.span.text()}</h3>
      if not planned.still_works { <span class="badge danger">"No longer works"</span> }
    </header>
    <div class="loan">
      <p>"Lend " <Lender shown={planned.shown}/> " to " <b>{planned.shown.room_name}</b></p>
      if may_change {
        <button
          class="small"
          aria-label="Undo: {loan_text(planned.shown)}"
          on.click={await Server.lending.remove(date, planned.shift, planned.shown.loan)}
        >
          "Undo"
        </button>
      }
    </div>
  </article>
}

view Lender(shown: LoanView) {
  <b>{shown.adult_name}</b> " from " <b>{locale.list(shown.rooms_left)}</b>
}

fn loan_text(shown: LoanView) -> Text {
  "Lend {shown.adult_name} to {shown.room_name}, {shown.loan.span.text()}"
}
