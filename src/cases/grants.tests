// Granting a territory again, and what may-appoint says of a grant that's still to come.
import server/scenarios { CommandResult, run_command }
import ./command { expect_refusal, report_on, with_entries }
import ./entries { the_notice }

test "a territory can't be granted again if goods before the notice saved it" with scenarios {
  journal = [
    entries.purchase("2026-01-08", 20),
    entries.notice("2026-01-10", 2025),
    entries.grant("2026-02-10", "S", "Siam Glow", "TH"),
  ]
  expect_refusal(journal, "the territory is still exclusive under R")
}

test "a forgotten extension stops a grant that was made within it" with scenarios {
  journal: List<Text> = [the_notice(), entries.grant("2026-02-15", "S", "E", "TH")]
  with_entries(journal, () => { expect report_on("2026-02-15").has("S: E, sun in TH") })
  expect_refusal(
    journal + [entries.extension("2026-02-09", last_day: "2026-03-11")],
    "the territory is still exclusive under R",
    line: 8,
  )
}

test "a yes from may-appoint names a later grant of that territory" with scenarios {
  journal = [
    the_notice(),
    entries.grant("2026-04-01", "S", "Lotus", "TH"),
    entries.grant("2026-05-01", "T", "Lotus", "VN"),
  ]
  warning = "A distributor may be appointed. No right had been granted for that country and "
    + "product line by 2026-03-01, so check their spelling.\n"
  with_entries(journal, () => {
    expect run_command("may-appoint journal 2026-03-01 TH SUN") == CommandResult {
      stdout: "A second distributor may be appointed.\nR: Siam Glow, sun in TH\n"
        + "Not exclusive. The make-up period closed on 2026-02-09, 20.00 short.\n"
        + "Notice was given on 2026-01-10 for the period through 2025-12-31.\n"
        + "But this territory is granted to Lotus from 2026-04-01, under S.\n",
    }

    expect run_command("may-appoint journal 2026-03-01 VN sun") == CommandResult {
      stdout: "{warning}But this territory is granted to Lotus from 2026-05-01, under T.\n",
    }

    expect run_command("may-appoint journal 2026-03-01 TH hair")
      == CommandResult { stdout: warning }
    for day in ["2026-02-09", "2026-04-01"] {
      answered = run_command("may-appoint journal {day} TH sun")
      expect answered.exit_code == 1 and not answered.stdout.contains("But")
    }
  })
}

test "a yes names the next grant by date, whatever the order of the lines" with scenarios {
  journal = [
    the_notice(),
    entries.grant("2027-03-01", "T", "Orchid", "TH"),
    entries.grant("2026-04-01", "S", "Lotus", "TH"),
    entries.target("2026-04-01", 2026, 100, right: "S"),
    entries.notice("2027-01-10", 2026, right: "S"),
  ]
  (day, caution) = each(
    ("2026-03-01", "But this territory is granted to Lotus from 2026-04-01, under S."),
    ("2027-02-10", "But this territory is granted to Orchid from 2027-03-01, under T."),
  )
  with_entries(journal, () => {
    answered = run_command("may-appoint journal {day} TH sun")
    expect answered.exit_code == 0 and answered.stdout.lines().last() == caution
  })
}

test "a later grant's names can't add a line to the answer" with scenarios {
  with_entries([entries.grant("2026-05-01", `T\n1`, `Lo\ntus`, "VN")], () => {
    expect run_command("may-appoint journal 2026-03-01 VN sun").stdout.lines().last()
      == "But this territory is granted to Lo\u{fffd}tus from 2026-05-01, under T\u{fffd}1."
  })
}
