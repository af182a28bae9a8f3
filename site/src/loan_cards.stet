// A loan that's in the plan.
import locale
import time
import ../../src/days { PlannedLoan }
import ../../src/lending
import ../../src/problems { LoanView }

pub view PlannedLoanCard(date: time.Date, planned: PlannedLoan, may_change: Bool) {
  <article class="card planned-loan">
    <header>
      <h3>{planned.shown.loan.span.text()}</h3>
      if not planned.still_works { <span class="badge danger">"No longer works"</span> }
    </header>
    <div class="loan">
      <p><Lender shown={planned.shown}/> " to " <b>{planned.shown.room_name}</b></p>
      if may_change {
        <button
          class="small"
          aria-label="Undo: {loan_text(planned.shown)}"
          on.click={await Server.lending.remove(date, planned.shift, planned.shown.loan)}
        >
          "Undo"
        </button>
      }
    </div>
  </article>
}

view Lender(shown: LoanView) {
  "Lend " <b>{shown.adult_name}</b> " from " <b>{locale.list(shown.rooms_left)}</b>
}

fn loan_text(shown: LoanView) -> Text {
  "Lend {shown.adult_name} to {shown.room_name}, {shown.loan.span.text()}"
}
