// The order in which a journal's lines are taken, and so which wrong one is named.
import server/scenarios
import ./command { expect_refusal, report_on, with_entries }
import ./entries

test "a malformed line is named first, and then the wrong one with the earliest date"
    with scenarios {
  journal: List<Text> = [
    entries.shipment("2025-07-01", "X1", "X", 5),
    "\n",
    entries.shipment("2025-06-01", "Y1", "Y", 5),
  ]
  expect_refusal(journal, "there is no order Y at this point", line: 9)

  malformed = entries.order("2025-08-01", "A", due: "2025-08-01", amount: 0)
  expect_refusal(journal + [malformed], `"amount": must be more than 0`, line: 10)
}

test "a grant's line has to come before its right's other lines of that date" with scenarios {
  target = entries.target("2025-06-01", 2025, 100, right: "S")
  grant = entries.grant("2025-06-01", "S", "Lotus", "VN")
  expect_refusal([target, grant], "the right S hasn't been granted at this point", line: 7)
  with_entries([grant, target], () => { expect report_on("2025-06-01").has("S: Lotus, sun in VN") })
}
