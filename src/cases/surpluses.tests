// How far a surplus carries.
import server/scenarios
import ./command { expect_refusal, figures_on, report_on, standing_on, with_entries }
import ./entries { the_notice }

test "a surplus passes through a target of 0, and no target is negative" with scenarios {
  journal = [
    entries.target("2025-01-01", 2028, 0),
    entries.target("2025-01-01", 2029, 100),
    entries.purchase("2027-06-01", 130),
  ]
  with_entries(journal, () => {
    expect figures_on("2029-01-01", :carried_in) == "0 0 0 30 30"
    expect figures_on("2029-01-01", :surplus) == "0 0 30 30 0"
    expect figures_on("2029-01-01", :shortfall) == "20 100 0 0 70"
  })

  expect_refusal([entries.target("2025-01-01", 2028, -1)], `"amount": can't be negative`, line: 7)
}

test "an ended right is still measured, and its surplus doesn't pass to a new one" with scenarios {
  journal = [
    the_notice(),
    entries.purchase("2026-03-01", 500),
    entries.target("2026-03-01", 2028, 100),
    entries.grant("2026-04-01", "S", "Siam Glow", "TH"),
    entries.target("2026-04-01", 2026, 100, right: "S"),
  ]
  with_entries(journal, () => {
    expect standing_on("2026-04-01")
      == "Not exclusive. The make-up period closed on 2026-02-09, 20.00 short."
    expect report_on("2026-04-01").last_items(4)[..2] == ["S: Siam Glow, sun in TH", "Exclusive."]

    // The last period is that of S.
    expect figures_on("2026-04-01", :surplus) == "0 400 300 200 0"
    expect figures_on("2026-04-01", :carried_in) == "0 0 400 300 0"
    expect figures_on("2026-04-01", :shortfall) == "20 0 0 0 100"
  })
}
