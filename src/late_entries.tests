// Each kind of entry is sent by a direct call, to end at each of the day's last minutes.
import json
import server/scenarios
import ./helpers/accounts { coordinator }
import ./helpers/entering { add_room, hire }
import ./main { play }

test "an entry of any kind is saved just if it ends by 11:59 pm" with scenarios {
  play(() => {
    (acorns, hall, maya) = (Int(add_room("Acorns", 6)), Int(add_room("Hall", 6)), Int(hire("Maya")))
    end = each(1438..=1441)
    clock = "{end / 60}:{(end % 60).zero_pad(2)}"
    (route, body) = each(
      ("head_counts/set", json.fill(counts, acorns, clock)),
      ("shifts/add", json.fill(shift, maya, acorns, clock)),
      ("merging/add", json.fill(merge, hall, acorns, end)),
    )

    expect coordinator("cora").post("/_calls/{route}", body).status()
      == if end <= 23 * 60 + 59 { 200 } else { 400 }
  })
}

const counts = """
  \{"date": "2027-03-01", "room": ?,
   "sheet": \{"was": \{"rows": []}, "now": \{"rows": [\{"id": 0, "from": "23:20", "to": ?}]}}}
  """

const shift = `{"date": "2027-03-01", "details": {"adult": ?, "room": ?, "from": "23:20", "to": ?}}`

const merge = """
  \{"date": "2027-03-01", "merge": \{"host": ?, "guests": [?], "span": \{"from": 1400, "to": ?}}}
  """
