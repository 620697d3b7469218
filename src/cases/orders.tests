// Which order goods are shipped against.
import server/scenarios
import ./command { expect_refusal, figures_on, report_on, with_entries }
import ./entries { the_order }

test "short goods count twice if they're ordered again, and once under their old order"
    with scenarios {
  (delivery, shortfalls) = each(
    (entries.purchase("2026-03-01", 20), "0 80 100"),
    (entries.shipment("2026-03-01", "A1", "A", 20), "0 100 100"),
  )
  with_entries([the_order(), entries.shortage("2025-12-01", "A", 20), delivery], () => {
    expect figures_on("2026-03-01", :shortfall) == shortfalls
  })
}

test "ids that differ only in case are different orders" with scenarios {
  journal: List<Text> = [
    entries.order("2025-06-01", "PO-1", due: "2025-07-01", amount: 5),
    entries.order("2025-06-01", "po-1", due: "2025-07-01", amount: 7),
    entries.shipment("2025-06-15", "A1", "po-1", 7),
  ]
  with_entries(journal, () => {
    expect figures_on("2025-07-02", :shipped) == "87 0 0"
    expect figures_on("2025-07-02", :unsupplied) == "5 0 0"
    expect figures_on("2025-07-02", :shortfall) == "8 100 100"
    expect report_on("2025-07-02").last_items(2)
      == ["Unfilled order Due Reported short Overdue Awaited", "PO-1 2025-07-01 0.00 5.00 0.00"]
  })

  misspelled = entries.shipment("2025-06-20", "A2", "Po-1", 1)
  expect_refusal(journal + [misspelled], "there is no order Po-1 at this point", line: 10)
}
