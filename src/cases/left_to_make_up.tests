// What's left to make up, when the distributor is less behind overall than in the missed period.
import server/scenarios { run_command }
import ../money { Money }
import ./command { expect_refusal, figures_on, standing_on, with_entries }
import ./entries { the_notice }

test "a distributor that's ahead overall keeps its right, and the table stays" with scenarios {
  journal: List<Text> = [entries.purchase("2026-01-05", 500), entries.notice("2027-01-01", 2025)]
  with_entries(journal, () => {
    expect standing_on("2027-01-01") == "Exclusive, with 0.00 left to make up by 2027-01-31."
    expect standing_on("2027-02-01") == "Exclusive."
    expect run_command("may-appoint journal 2027-02-01 TH sun").exit_code == 1
    expect figures_on("2027-02-01", :shortfall) == "20 0 0"
    expect figures_on("2027-02-01", :carried_in) == "0 0 400"
  })

  expect_refusal(
    journal + [entries.grant("2027-02-01", "S", "E", "TH")],
    "the territory is still exclusive under R",
  )
}

test "what's bought within a withdrawn notice's extension keeps the right" with scenarios {
  journal = [
    the_notice(),
    entries.extension("2026-01-15", last_day: "2027-06-30"),
    entries.withdrawal("2026-01-20"),
    entries.purchase("2026-06-01", 120),
    entries.notice("2027-01-13", 2025),
  ]
  with_entries(journal, () => {
    expect standing_on("2027-07-01") == "Exclusive."
    expect figures_on("2027-07-01", :shortfall) == "20 0 80"
  })
}

test "what a notice for a later period took still keeps the right" with scenarios {
  journal = [
    entries.purchase("2026-06-01", 90),
    entries.purchase("2027-01-05", 130),
    entries.notice("2027-01-10", 2026),
    entries.notice("2027-02-10", 2025),
  ]
  with_entries(journal, () => {
    expect standing_on("2027-03-13") == "Exclusive."
    expect figures_on("2027-03-13", :shortfall) == "20 0 0"
  })
}

test "no more has to be made up than the distributor is behind overall" with scenarios {
  journal: List<Text> = [entries.purchase("2026-06-01", 110), entries.notice("2027-01-10", 2025)]
  with_entries(journal + [entries.purchase("2027-02-09", 10)], () => {
    expect standing_on("2027-01-10") == "Exclusive, with 10.00 left to make up by 2027-02-09."
    expect standing_on("2027-02-10") == "Exclusive."
    expect figures_on("2027-02-10", :shortfall) == "10 0 90"
  })

  with_entries(journal + [entries.purchase("2027-02-09", 9.99)], () => {
    expect standing_on("2027-02-10")
      == "Not exclusive. The make-up period closed on 2027-02-09, 0.01 short."
  })
}

test "a later period's return adds to what's left, up to the missed one's shortfall"
    with scenarios {
  (returned, left) = each((4, "14.00"), (30, "20.00"))
  journal = [
    entries.purchase("2026-06-01", 110),
    entries.notice("2027-01-10", 2025),
    entries.goods_return("2027-01-20", "2026-06-01", Money(returned), "unwanted"),
  ]
  with_entries(journal, () => {
    expect standing_on("2027-01-20") == "Exclusive, with {left} left to make up by 2027-02-09."
  })
}

test "a surplus that another period has used makes nothing up" with scenarios {
  used_up = [
    entries.purchase("2026-06-01", 120),
    entries.notice("2027-01-10", 2025),
    entries.purchase("2027-06-01", 80),
    entries.notice("2028-01-10", 2025),
  ]
  with_entries(used_up, () => {
    expect standing_on("2027-02-10") == "Exclusive."
    expect standing_on("2028-02-10")
      == "Not exclusive. The make-up period closed on 2028-02-09, 20.00 short."
  })

  partly_needed = [
    entries.purchase("2026-06-01", 80),
    entries.purchase("2027-06-01", 130),
    entries.notice("2028-01-10", 2025),
  ]
  with_entries(partly_needed, () => {
    expect standing_on("2028-02-10")
      == "Not exclusive. The make-up period closed on 2028-02-09, 10.00 short."
  })
}

test "what a distributor is behind overall goes by the targets as they stand" with scenarios {
  journal = [
    entries.purchase("2026-06-01", 80),
    entries.purchase("2027-06-01", 130),
    entries.notice("2028-01-10", 2025),
    entries.waiver("2028-01-20", 2026, 6),
  ]
  with_entries(journal, () => {
    expect standing_on("2028-01-20") == "Exclusive, with 4.00 left to make up by 2028-02-09."
  })
}

test "a period that ends during the make-up period adds nothing to what's left" with scenarios {
  with_entries([entries.purchase("2026-06-01", 115), entries.notice("2027-12-31", 2025)], () => {
    expect standing_on("2028-01-31")
      == "Not exclusive. The make-up period closed on 2028-01-30, 5.00 short."
  })
}
