// Granting a territory again, and what may-appoint says of a grant that's still to come.
import server/scenarios { CommandResult, run_command }
import ./command { expect_refusal, report_on, with_entries }
import ./entries { the_notice }

test "a territory can't be granted again if goods before the notice saved it" with scenarios {
  journal = [
    entries.purchase("2026-01-08", 20),
    entries.notice("2026-01-10", 2025),
    entries.grant("2026-02-10", "S", "D", "VN"),
  ]
  expect_refusal(journal, "the territory is still exclusive under R")
}

test "a forgotten extension stops a grant that was made within it" with scenarios {
  journal: List<Text> = [the_notice(), entries.grant("2026-02-15", "S", "E", "VN")]
  with_entries(journal, () => { expect report_on("2026-02-15").has("S: E, skincare in VN") })
  expect_refusal(
    journal + [entries.extension("2026-02-09", last_day: "2026-03-11")],
    "the territory is still exclusive under R",
    line: 8,
  )
}

test "a yes from may-appoint names a later grant of that territory" with scenarios {
  journal = [
    the_notice(),
    entries.grant("2026-04-01", "S", "Lotus", "VN"),
    entries.grant("2026-05-01", "T", "Lotus", "TH"),
  ]
  warning = "A distributor may be appointed. No right had been granted for that country and "
    + "product line by 2026-03-01, so check their spelling.\n"
  with_entries(journal, () => {
    expect run_command("may-appoint journal 2026-03-01 VN SKINCARE") == CommandResult {
      stdout: "A second distributor may be appointed.\nR: D, skincare in VN\n"
        + "Not exclusive. The make-up period closed on 2026-02-09, 20.00 short.\n"
        + "Notice was given on 2026-01-10 for the period through 2025-12-31.\n"
        + "But this territory is granted to Lotus from 2026-04-01, under S.\n",
    }

    expect run_command("may-appoint journal 2026-03-01 TH skincare") == CommandResult {
      stdout: "{warning}But this territory is granted to Lotus from 2026-05-01, under T.\n",
    }

    expect run_command("may-appoint journal 2026-03-01 VN hair")
      == CommandResult { stdout: warning }
    for day in ["2026-02-09", "2026-04-01"] {
      answered = run_command("may-appoint journal {day} VN skincare")
      expect answered.exit_code == 1 and not answered.stdout.contains("But")
    }
  })
}

test "a later grant's names can't add a line to the answer" with scenarios {
  with_entries([entries.grant("2026-05-01", `T\n1`, `Lo\ntus`, "TH")], () => {
    expect run_command("may-appoint journal 2026-03-01 TH skincare").stdout.lines().last()
      == "But this territory is granted to Lo\u{fffd}tus from 2026-05-01, under T\u{fffd}1."
  })
}
