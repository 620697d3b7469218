// Which order goods are shipped against.
import server/scenarios
import ./command { figures_on, with_entries }
import ./entries { the_order }

test "short goods count twice if they're ordered again, and once under their old order"
    with scenarios {
  (delivery, shortfalls) = each(
    (entries.purchase("2026-03-01", 20), "0 80 100"),
    (entries.shipment("2026-03-01", "A1", "A", 20), "0 100 100"),
  )
  with_entries([the_order(), entries.shortage("2025-12-01", "A", 20), delivery], () => {
    expect figures_on("2026-03-01", :shortfall) == shortfalls
  })
}
