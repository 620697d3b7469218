// Waivers, deferrals, extensions and withdrawals, in that order.
import server/scenarios { CommandResult, run_command }
import ../money { Money }
import ./command { expect_refusal, figures_on, report_on, standing_on, with_entries }
import ./entries { the_notice }

test "a make-up period runs to its last day though its whole shortfall is waived" with scenarios {
  journal: List<Text> = [
    the_notice(),
    entries.waiver("2026-01-20", 2025, 20),
    entries.goods_return("2026-02-01", "2025-04-01", 3, "unwanted"),
  ]
  with_entries(journal, () => {
    expect standing_on("2026-01-20") == "Exclusive, with 0.00 left to make up by 2026-02-09."
    expect standing_on("2026-02-10")
      == "Not exclusive. The make-up period closed on 2026-02-09, 3.00 short."
  })

  with_entries(journal + [entries.withdrawal("2026-02-09")], () => {
    expect standing_on("2026-02-10") == "Exclusive."
    expect figures_on("2026-02-10", :shortfall) == "3 100 100"
  })
}

test "waiving the period between spares the current one from an older notice" with scenarios {
  journal: List<Text> = [
    entries.purchase("2027-02-01", 90),
    entries.notice("2027-06-01", 2025),
    entries.purchase("2027-06-10", 20),
  ]
  with_entries(journal, () => { expect figures_on("2027-07-02", :shortfall) == "0 10 100" })

  with_entries(journal + [entries.waiver("2027-01-15", 2026, 100)], () => {
    expect standing_on("2027-07-02") == "Exclusive."
    expect figures_on("2027-07-02", :target) == "100 0 100"
    expect figures_on("2027-07-02", :surplus) == "90 90 0"
    expect figures_on("2027-07-02", :shortfall) == "0 0 10"
  })
}

test "a waiver needs a target that's short by as much, and a right that hasn't ended"
    with scenarios {
  (waiver, reason) = each(
    (
      entries.waiver("2026-01-20", 2025, 20.01),
      "the amount is more than the period's shortfall of 20.00",
    ),
    (entries.waiver("2026-01-20", 2025, 0), `"amount": must be more than 0`),
    (entries.waiver("2026-01-20", 2028, 5), "no target's period ends on 2028-12-31"),
    (entries.waiver("2026-02-10", 2025, 20), "the right is no longer exclusive"),
  )
  expect_refusal([the_notice(), waiver], reason)
}

test "a waiver is refused if a forgotten purchase leaves less to waive" with scenarios {
  expect_refusal(
    [entries.waiver("2026-01-20", 2025, 20), entries.purchase("2025-12-01", 1)],
    "the amount is more than the period's shortfall of 19.00",
    line: 7,
  )
}

test "a waiver and a deferral change the targets from their date, and end the report"
    with scenarios {
  journal = [
    the_notice(),
    entries.waiver("2026-01-20", 2025, 8),
    entries.deferral("2026-01-20", 2025, to: 2026, amount: 7),
    entries.purchase("2026-02-01", 9),
  ]
  with_entries(journal, () => {
    expect figures_on("2026-01-19", :target) == "100 100 100"
    expect figures_on("2026-01-20", :target) == "85 107 100"
    expect standing_on("2026-01-20") == "Exclusive, with 5.00 left to make up by 2026-02-09."

    expect standing_on("2026-02-10") == "Exclusive."
    expect figures_on("2026-02-10", :surplus) == "4 0 0"
    expect figures_on("2026-02-10", :carried_in) == "0 4 0"
    expect figures_on("2026-02-10", :shortfall) == "0 103 100"
    expect run_command("report journal 2026-02-10").stdout.ends_with(
      " 0.00\n\n  2026-01-20: 8.00 waived for the period through 2025-12-31.\n"
        + "  2026-01-20: 7.00 deferred from the period through 2025-12-31 "
        + "to the one through 2026-12-31.\n"
    )
  })
}

test "a period that's open or ahead can be let off, and a deferral deferred again" with scenarios {
  journal: List<Text> = [
    entries.deferral("2025-10-01", 2025, to: 2026, amount: 20),
    entries.waiver("2026-06-01", 2027, 30),
    entries.deferral("2027-12-31", 2026, to: 2027, amount: 120),
  ]
  with_entries(journal, () => { expect figures_on("2027-12-31", :target) == "80 0 190" })
  expect_refusal(journal + [the_notice()], "the period has no shortfall to give notice of")
}

test "a deferral moves a shortfall to a later target that isn't over" with scenarios {
  (day, year, to, amount, reason) = each(
    ("2026-01-20", 2025, 2028, 5, "no target's period ends on 2028-12-31"),
    ("2026-01-20", 2026, 2026, 5, "an amount can only be deferred to a later period"),
    ("2026-01-20", 2027, 2026, 5, "an amount can only be deferred to a later period"),
    ("2026-01-20", 2025, 2026, 21, "the amount is more than the period's shortfall of 20.00"),
    ("2026-01-20", 2025, 2026, 0, `"amount": must be more than 0`),
    ("2026-02-10", 2025, 2026, 5, "the right is no longer exclusive"),
  )
  expect_refusal([the_notice(), entries.deferral(day, year, to, Money(amount))], reason)
}

test "nothing is deferred to a period that's over" with scenarios {
  journal = [
    the_notice(),
    entries.withdrawal("2026-01-10"),
    entries.deferral("2027-01-01", 2025, to: 2026, amount: 5),
  ]
  expect_refusal(journal, "nothing can be deferred to the period through 2026-12-31, which is over")
}

test "an extension keeps the right to its new last day, and covers the added days" with scenarios {
  journal: List<Text> = [
    the_notice(),
    entries.order("2026-01-12", "A", due: "2026-02-26", amount: 20),
    entries.extension("2026-02-09", last_day: "2026-03-11"),
  ]
  with_entries(journal, () => {
    expect standing_on("2026-02-08") == "Exclusive, with 20.00 left to make up by 2026-02-09."
    expect report_on("2026-02-08").last() == "A 2026-02-26 0.00 0.00 20.00"

    standing = "Exclusive, with 20.00 left to make up by 2026-03-11."
    expect standing_on("2026-02-10") == standing
    expect run_command("report journal 2026-02-10").stdout
      .ends_with(" 20.00\n\n  2026-02-09: make-up period extended to 2026-03-11.\n")
    expect run_command("may-appoint journal 2026-02-10 TH sun") == CommandResult {
      exit_code: 1,
      stdout: "No second distributor may be appointed.\nR: Siam Glow, sun in TH\n{standing}\n"
        + "Notice was given on 2026-01-10 for the period through 2025-12-31.\n",
    }

    expect standing_on("2026-03-12") == "Exclusive."
    expect figures_on("2026-03-12", :unsupplied) == "20 0 0"
  })

  with_entries(journal + [entries.cancellation("2026-02-20", "A", 5)], () => {
    expect standing_on("2026-03-12")
      == "Not exclusive. The make-up period closed on 2026-03-11, 5.00 short."
  })
}

test "an extension needs a running make-up period, and a later last day" with scenarios {
  (day, last_day, reason) = each(
    ("2026-01-09", "2026-03-11", "no make-up period is running"),
    ("2026-01-20", "2026-02-09", "the make-up period already runs through 2026-02-09"),
    ("2026-02-10", "2026-03-11", "the right is no longer exclusive"),
  )
  expect_refusal([the_notice(), entries.extension(day, last_day)], reason)
}

test "a withdrawn notice keeps its days through that date, and gives up the rest" with scenarios {
  journal: List<Text> = [
    entries.purchase("2026-01-05", 5),
    the_notice(),
    entries.order("2026-01-12", "A", due: "2026-01-25", amount: 6),
    entries.extension("2026-01-15", last_day: "2026-03-11"),
    entries.withdrawal("2026-01-20"),
    entries.purchase("2026-01-20", 4),
  ]
  with_entries(journal, () => {
    for day in ["2026-01-20", "2026-02-10"] {
      expect standing_on(day) == "Exclusive."
      expect figures_on(day, :shipped) == "89 0 0"
      expect report_on(day).last_items(2) == [
        "2026-01-15: make-up period extended to 2026-03-11.",
        "2026-01-20: notice of 2026-01-10 withdrawn.",
      ]
    }

    expect figures_on("2026-01-20", :shortfall) == "11 100 100"
    expect figures_on("2026-02-10", :shortfall) == "11 94 100"
    expect figures_on("2026-02-10", :unsupplied) == "0 6 0"
  })

  with_entries(journal + [entries.notice("2026-03-01", 2025)], () => {
    expect standing_on("2026-03-01") == "Exclusive, with 5.00 left to make up by 2026-03-31."
  })
}

test "a withdrawn notice is over, and a fresh one has to wait for the next day" with scenarios {
  journal: List<Text> = [the_notice(), entries.withdrawal("2026-01-10")]
  (entry, reason) = each(
    (entries.withdrawal("2026-01-10"), "no make-up period is running"),
    (entries.extension("2026-01-10", last_day: "2026-03-11"), "no make-up period is running"),
    (the_notice(), "a fresh notice can't be given until the day after a withdrawal"),
  )
  expect_refusal(journal + [entry], reason)

  with_entries(journal + [entries.notice("2026-01-11", 2025)], () => {
    expect standing_on("2026-01-11") == "Exclusive, with 20.00 left to make up by 2026-02-10."
  })
}

test "a make-up period that has closed can't be withdrawn or extended" with scenarios {
  entry =
    each(entries.withdrawal("2026-02-10"), entries.extension("2026-02-10", last_day: "2026-03-11"))
  expect_refusal([the_notice(), entry], "the right is no longer exclusive")

  made_up = entries.purchase("2026-02-01", 20)
  expect_refusal([the_notice(), made_up, entry], "no make-up period is running")
}

test "a fresh notice runs at least as long as a withdrawn one was extended" with scenarios {
  withdrawn: List<Text> = [
    the_notice(),
    entries.extension("2026-01-15", last_day: "2026-06-30"),
    entries.withdrawal("2026-01-20"),
  ]
  journal = withdrawn + [entries.notice("2026-01-21", 2025)]
  with_entries(journal, () => {
    expect standing_on("2026-01-21") == "Exclusive, with 20.00 left to make up by 2026-06-30."
    expect run_command("may-appoint journal 2026-06-30 TH sun").exit_code == 1
    expect run_command("may-appoint journal 2026-07-01 TH sun").exit_code == 0
  })

  with_entries(journal + [entries.purchase("2026-03-01", 20)], () => {
    expect figures_on("2026-03-01", :shipped) == "100 0 0"
    expect standing_on("2026-07-01") == "Exclusive."
  })

  expect_refusal(
    journal + [entries.extension("2026-02-01", last_day: "2026-03-31")],
    "the make-up period already runs through 2026-06-30",
  )

  with_entries(withdrawn + [entries.notice("2026-06-15", 2025)], () => {
    expect standing_on("2026-06-14") == "Exclusive."
    expect standing_on("2026-06-15") == "Exclusive, with 20.00 left to make up by 2026-07-15."
  })
}

test "an extension holds for every later notice, for whichever period" with scenarios {
  journal = [
    the_notice(),
    entries.extension("2026-01-15", last_day: "2027-06-30"),
    entries.withdrawal("2026-01-20"),
    entries.notice("2027-01-10", 2026),
    entries.withdrawal("2027-01-12"),
    entries.notice("2027-01-13", 2025),
  ]
  with_entries(journal, () => {
    expect standing_on("2027-01-10") == "Exclusive, with 100.00 left to make up by 2027-06-30."
    expect standing_on("2027-01-13") == "Exclusive, with 20.00 left to make up by 2027-06-30."
  })
}
