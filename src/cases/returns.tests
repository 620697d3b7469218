// What goods count for once they have come back.
import server/scenarios
import ./command { expect_refusal, figures_on, standing_on, with_entries }
import ./entries

test "goods that are turned away for coming a year late keep their relief" with scenarios {
  journal: List<Text> = [
    entries.order("2025-10-01", "A", due: "2025-11-01", amount: 20),
    entries.shipment("2026-11-01", "A1", "A", 20),
    entries.goods_return("2026-11-05", "A1", 20, each("unwanted", "defective")),
  ]
  with_entries(journal, () => {
    expect figures_on("2026-11-05", :shortfall) == "0 100 100"
    expect figures_on("2026-11-05", :shipped) == "100 0 0"
    expect figures_on("2026-11-05", :returned) == "20 0 0"
    expect figures_on("2026-11-05", :unsupplied) == "20 0 0"
  })

  expect_refusal(
    journal + [entries.notice("2026-11-10", 2025)],
    "the period has no shortfall to give notice of",
  )
}

test "each shipment of an order is late or on time by its own date" with scenarios {
  journal = [
    entries.order("2025-10-01", "A", due: "2025-11-01", amount: 20),
    entries.shipment("2025-11-01", "A1", "A", 12),
    entries.shipment("2025-11-02", "A2", "A", 8),
    entries.goods_return("2025-11-20", "A1", 12, "unwanted"),
    entries.goods_return("2025-11-20", "A2", 8, "unwanted"),
  ]
  with_entries(journal, () => {
    expect figures_on("2026-01-01", :shortfall) == "12 100 100"
    expect figures_on("2026-01-01", :shipped) == "100 0 0"
    expect figures_on("2026-01-01", :returned) == "20 0 0"
    expect figures_on("2026-01-01", :unsupplied) == "8 0 0"
  })
}

test "defective goods that came before the notice make up the shortfall too" with scenarios {
  journal = [
    entries.order("2026-01-05", "A", due: "2026-01-25", amount: 20),
    entries.shipment("2026-01-08", "A1", "A", 20),
    entries.notice("2026-01-10", 2025),
    entries.goods_return(each("2026-01-09", "2026-01-20"), "A1", 20, "defective"),
  ]
  with_entries(journal, () => {
    expect standing_on("2026-02-10") == "Exclusive."
    expect figures_on("2026-02-10", :returned) == "20 0 0"
    expect figures_on("2026-02-10", :unsupplied) == "20 0 0"
  })
}

test "a return that's entered twice counts twice" with scenarios {
  sent_back = entries.goods_return("2025-05-01", "2025-04-01", 10, "unwanted")
  with_entries([sent_back, sent_back], () => {
    expect figures_on("2025-05-01", :returned) == "20 0 0"
  })
}
