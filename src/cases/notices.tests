// When a notice may be given, and which days it takes for the period that was missed.
import server/scenarios { run_command }
import ./command { expect_refusal, figures_on, standing_on, with_entries }
import ./entries

test "goods that come before the notice make up the shortfall from its date" with scenarios {
  journal = [
    entries.order("2026-01-05", "A", due: "2026-01-25", amount: 20),
    entries.shipment("2026-01-08", "A1", "A", 20),
    entries.notice("2026-01-10", 2025),
  ]
  with_entries(journal, () => {
    expect standing_on("2026-02-10") == "Exclusive."
    expect run_command("may-appoint journal 2026-02-10 TH sun").exit_code == 1

    expect figures_on("2026-01-09", :shipped) == "80 20 0"
    expect figures_on("2026-01-09", :shortfall) == "20 80 100"
    expect standing_on("2026-01-10") == "Exclusive, with 0.00 left to make up by 2026-02-09."
    expect figures_on("2026-01-10", :shipped) == "100 0 0"
  })
}

test "an order that was overdue before the notice makes up the shortfall" with scenarios {
  is_shipped = each(false, true)
  var journal: List<Text> = [
    entries.order("2026-01-02", "A", due: "2026-01-06", amount: 20),
    entries.notice("2026-01-10", 2025),
  ]
  if is_shipped { journal.push(entries.shipment("2026-01-20", "A1", "A", 20)) }
  with_entries(journal, () => {
    expect standing_on("2026-02-10") == "Exclusive."
    expect figures_on("2026-02-10", :shipped) == if is_shipped { "100 0 0" } else { "80 0 0" }
    expect figures_on("2026-02-10", :unsupplied) == if is_shipped { "0 0 0" } else { "20 0 0" }
  })
}

test "the excess of what's bought before the notice comes forward again" with scenarios {
  with_entries([entries.purchase("2026-01-01", 200), entries.notice("2026-01-10", 2025)], () => {
    expect standing_on("2026-02-10") == "Exclusive."
    expect figures_on("2026-02-10", :shipped) == "280 0 0"
    expect figures_on("2026-02-10", :surplus) == "180 80 0"
    expect figures_on("2026-02-10", :carried_in) == "0 180 80"
  })
}

test "the notice's own day makes up, and a shortage that's due too late doesn't" with scenarios {
  journal = [
    entries.notice("2026-01-10", 2025),
    entries.purchase("2026-01-10", 15),
    entries.order("2026-01-15", "A", due: "2026-02-10", amount: 5),
    entries.shortage("2026-01-20", "A", 5),
  ]
  with_entries(journal, () => {
    expect standing_on("2026-02-11")
      == "Not exclusive. The make-up period closed on 2026-02-09, 5.00 short."
    expect figures_on("2026-02-11", :shipped) == "95 0 0"
    expect figures_on("2026-02-11", :unsupplied) == "0 5 0"
  })
}

test "a notice takes no day from a period that's over, or from an earlier notice" with scenarios {
  journal = [
    entries.purchase("2026-12-31", 90),
    entries.purchase("2027-01-04", 20),
    entries.notice("2027-01-10", 2025),
    entries.purchase("2027-02-10", 4),
    entries.notice("2027-03-01", 2026),
  ]
  with_entries(journal, () => {
    expect standing_on("2027-02-10") == "Exclusive."
    expect figures_on("2027-02-10", :shipped) == "100 90 4"
    expect figures_on("2027-04-01", :shipped) == "100 94 0"
    expect standing_on("2027-04-01")
      == "Not exclusive. The make-up period closed on 2027-03-31, 6.00 short."
  })
}

test "a notice is refused if an earlier one reached back and filled its shortfall" with scenarios {
  journal = [
    entries.purchase("2027-01-04", 100),
    entries.notice("2027-01-10", 2025),
    entries.purchase("2027-01-20", 20),
    entries.notice("2027-03-01", 2026),
  ]
  expect_refusal(journal, "the period has no shortfall to give notice of")
}

test "a make-up period can end with the year 9999, and no later" with scenarios {
  with_entries([entries.notice("9999-12-01", 2025)], () => {
    expect standing_on("9999-12-31") == "Exclusive, with 20.00 left to make up by 9999-12-31."
  })

  too_late = entries.notice("9999-12-02", 2025)
  expect_refusal([too_late], "the make-up period would end after the year 9999", line: 7)
}
