// New due dates: for an order that's awaited, one that's overdue and one that's short.
import server/scenarios
import ./command { expect_refusal, figures_on, report_on, standing_on, with_entries }
import ./entries { the_notice, the_order }

fn shortage_reason(short: Int, due: Str) -> Text {
  "the order has a shortage of {short}.00, so it can't be rescheduled until after {due}"
}

test "an order that's rescheduled in time is awaited, and counts when it's shipped" with scenarios {
  journal = [
    the_order(),
    entries.order("2025-11-02", "B", due: "2027-01-01", amount: 1),
    entries.shipment("2026-01-15", "A1", "A", 20),
    entries.reschedule("2025-12-10", "A", due: "2026-01-20"),
  ]
  with_entries(journal, () => {
    expect report_on("2025-12-09").has("A 2025-12-15 0.00 0.00 20.00")
    expect report_on("2026-01-05").last_items(2)
      == ["A 2026-01-20 0.00 0.00 20.00", "B 2027-01-01 0.00 0.00 1.00"]
    expect figures_on("2026-01-05", :unsupplied) == "0 0 0"
    expect figures_on("2026-01-05", :shortfall) == "20 100 100"
    expect figures_on("2026-01-15", :shipped) == "80 20 0"
  })
}

test "an order that's brought forward is overdue after its new date" with scenarios {
  journal = [
    entries.order("2025-11-01", "A", due: "2026-02-15", amount: 20),
    entries.reschedule("2025-11-20", "A", due: "2025-12-20"),
    entries.shipment("2026-01-15", "A1", "A", 20),
  ]
  with_entries(journal, () => {
    expect report_on("2025-12-20").last() == "A 2025-12-20 0.00 0.00 20.00"
    expect report_on("2025-12-21").last() == "A 2025-12-20 0.00 20.00 0.00"
    expect figures_on("2025-12-21", :unsupplied) == "20 0 0"
    expect figures_on("2025-12-21", :shortfall) == "0 100 100"
    expect figures_on("2026-01-15", :shipped) == "100 0 0"
    expect figures_on("2026-01-15", :unsupplied) == "0 0 0"
  })
}

test "what's left of an order can be rescheduled twice, and canceled by its new date"
    with scenarios {
  journal = [
    the_order(),
    entries.shipment("2025-12-01", "A1", "A", 12),
    entries.reschedule("2025-12-15", "A", due: "2026-01-31"),
    entries.reschedule("2026-01-10", "A", due: "2026-02-28"),
    entries.cancellation("2026-02-20", "A", 3),
  ]
  with_entries(journal, () => {
    expect figures_on("2026-03-01", :shipped) == "92 0 0"
    expect figures_on("2026-03-01", :shortfall) == "8 95 100"
    expect figures_on("2026-03-01", :unsupplied) == "0 5 0"
    expect report_on("2026-03-01").last() == "A 2026-02-28 0.00 5.00 0.00"
  })
}

test "an order saves a right if it's brought into the make-up period, and not after"
    with scenarios {
  journal: List<Text> = [
    the_notice(),
    entries.order("2026-01-12", "A", due: "2026-02-26", amount: 20),
  ]
  with_entries(journal + [entries.reschedule("2026-02-09", "A", due: "2026-02-09")], () => {
    expect standing_on("2026-02-10") == "Exclusive."
    expect figures_on("2026-02-10", :unsupplied) == "20 0 0"
    expect report_on("2026-02-10").last() == "A 2026-02-09 0.00 20.00 0.00"
  })

  with_entries(journal + [entries.reschedule("2026-02-10", "A", due: "2026-02-10")], () => {
    expect standing_on("2026-02-11")
      == "Not exclusive. The make-up period closed on 2026-02-09, 20.00 short."
    expect figures_on("2026-02-11", :unsupplied) == "0 20 0"
  })
}

test "a reschedule needs goods that are left, and another date that isn't past" with scenarios {
  (order, due, reason) = each(
    ("A", "2025-12-15", "the order is already due on 2025-12-15"),
    ("A", "2025-11-19", "the new due date can't be before the entry's own date"),
    ("B", "2025-12-20", "there is no order B at this point"),
    ("2025-04-01", "2025-12-20", "the order 2025-04-01 has nothing left to ship"),
  )
  expect_refusal([the_order(), entries.reschedule("2025-11-20", order, due)], reason)
}

test "an overdue order keeps its relief, however often it's rescheduled" with scenarios {
  journal: List<Text> = [
    the_order(),
    entries.reschedule("2025-12-16", "A", due: "2025-12-30"),
    entries.reschedule(each("2025-12-20", "2026-01-02"), "A", due: "2026-01-03"),
    entries.reschedule("2026-01-05", "A", due: "2026-03-01"),
  ]
  with_entries(journal, () => {
    for day in ["2025-12-16", "2026-01-05", "2026-03-02"] {
      expect figures_on(day, :unsupplied) == "20 0 0"
    }

    for day in ["2026-03-01", "2026-03-02"] {
      expect report_on(day).last() == "A 2026-03-01 (missed 2025-12-15) 0.00 20.00 0.00"
    }
  })

  expect_refusal(journal + [the_notice()], "the period has no shortfall to give notice of")
}

test "overdue goods are still late by their new date, and can't be canceled" with scenarios {
  journal: List<Text> = [the_order(), entries.reschedule("2025-12-16", "A", due: "2026-03-01")]
  sent_back: List<Text> = [
    entries.shipment("2026-02-01", "A1", "A", 20),
    entries.goods_return("2026-02-05", "A1", 5, "unwanted"),
  ]
  with_entries(journal + sent_back, () => {
    expect figures_on("2026-02-05", :shipped) == "100 0 0"
    expect figures_on("2026-02-05", :shortfall) == "0 100 100"
  })

  expect_refusal(
    journal + [entries.cancellation("2026-02-01", "A", 1)],
    "the order was due on 2025-12-15, so it counts as unsupplied; "
      + "if the distributor was at fault, date the cancellation no later than that",
  )
}

test "an order that missed a date is listed as overdue, with the first such date" with scenarios {
  journal = [
    the_order(),
    entries.reschedule("2025-12-10", "A", due: "2025-12-20"),
    entries.reschedule("2025-12-21", "A", due: "2026-02-01"),
    entries.reschedule("2026-01-20", "A", due: "2026-03-01"),
  ]
  with_entries(journal, () => {
    expect report_on("2025-12-20").last() == "A 2025-12-20 0.00 0.00 20.00"
    expect report_on("2025-12-21").last() == "A 2026-02-01 (missed 2025-12-20) 0.00 20.00 0.00"
    expect report_on("2026-03-02").last() == "A 2026-03-01 (missed 2025-12-20) 0.00 20.00 0.00"
  })
}

test "goods that are rescheduled and then reported short go by their new date" with scenarios {
  journal: List<Text> = [
    the_order(),
    entries.reschedule("2025-12-10", "A", due: "2026-03-01"),
    entries.shortage("2025-12-10", "A", 15),
  ]
  with_entries(journal, () => {
    expect report_on("2026-01-05").last() == "A 2026-03-01 15.00 0.00 5.00"
    expect figures_on("2026-03-02", :unsupplied) == "0 20 0"
  })

  expect_refusal(
    journal + [entries.cancellation("2026-01-05", "A", 6)],
    "the amount is more than the 5.00 that is left",
  )
}

test "an order with a shortage can't be rescheduled until it has been overdue" with scenarios {
  journal: List<Text> = [the_order(), entries.shortage("2025-12-01", "A", 5)]
  (day, due) =
    each(("2025-12-10", "2026-03-01"), ("2025-12-15", "2026-03-01"), ("2025-12-10", "2025-12-12"))
  expect_refusal(journal + [entries.reschedule(day, "A", due)], shortage_reason(5, "2025-12-15"))

  with_entries(journal + [entries.reschedule("2025-12-16", "A", due: "2026-03-01")], () => {
    expect figures_on("2026-01-05", :unsupplied) == "20 0 0"
    expect figures_on("2026-01-05", :shortfall) == "0 100 100"
    expect report_on("2026-01-05").last() == "A 2026-03-01 (missed 2025-12-15) 5.00 15.00 0.00"
  })
}

test "goods leave a make-up period only if they're rescheduled before their shortage"
    with scenarios {
  journal: List<Text> = [
    the_notice(),
    entries.order("2026-01-12", "A", due: "2026-02-01", amount: 20),
    entries.shortage("2026-01-15", "A", 20),
  ]
  with_entries(journal, () => { expect standing_on("2026-02-10") == "Exclusive." })
  expect_refusal(
    journal + [entries.reschedule("2026-01-20", "A", due: "2026-03-01")],
    shortage_reason(20, "2026-02-01"),
  )

  with_entries(journal + [entries.reschedule("2026-01-14", "A", due: "2026-03-01")], () => {
    expect standing_on("2026-02-10")
      == "Not exclusive. The make-up period closed on 2026-02-09, 20.00 short."
  })
}

test "a shortage stops a reschedule on a later line of the same date" with scenarios {
  journal = [
    the_order(),
    entries.shortage("2025-12-10", "A", 5),
    entries.reschedule("2025-12-10", "A", due: "2026-03-01"),
  ]
  expect_refusal(journal, shortage_reason(5, "2025-12-15"), line: 9)
}
