// Days that are too far ahead to plan.
import server/scenarios
import ../share/spans { span }
import ./account { coordinator }
import ./copying
import ./head_counts { add_room }
import ./main { date_of, play, set_today }
import ./shifts { add_shift, hire, saved_shifts, working }

with scenarios

const refusal = "The last day that can be planned is January 8, 2029."

test "a shift or a copy is refused after the last day that can be planned" {
  play(() => {
    set_today(date_of("2027-01-09"))
    (cora, shift) =
      (coordinator("cora"), working(hire("Maya"), add_room("Acorns", 8), span(800, 1600)))
    (near, last, far) = (date_of("2029-01-07"), date_of("2029-01-08"), date_of("2029-01-09"))
    add_shift(cora, shift, date: last)
    expect add_shift(cora, shift, date: far) fails e and e.message == refusal
    expect cora.send(Server.copying.copy_day(last, [near, far])) fails e and e.message == refusal
    expect [near, last, far].map(date => saved_shifts(cora, date: date).size) == [0, 1, 0]
  })
}
