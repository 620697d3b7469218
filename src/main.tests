// These tests run the real main on a simulated machine.
import random
import server/scenarios { CommandResult, run_command, write_file }
import ./entries
import ./history { draw_history }
import ./model { on_day }
import ./money { Money }
import ./office { Market }
import ./printout { next_grant_of, report_of, squeeze, summary_of }

const example: [u8] = embed "../example/journal.jsonl"
const example_report: Str = embed "../example/report.txt"

fn with_example(scene: fn()) {
  scenarios.run(main, autostart: false, () => {
    write_file("journal", example)
    scene()
  })
}

test "the report shows each right's standing, periods and unfilled orders" with scenarios {
  with_example(() => {
    expect run_command("report journal 2026-02-10") == CommandResult { stdout: example_report }
    expect run_command("report journal 2026-03-12").stdout.lines()[1] == "Exclusive."
    expect run_command("report journal 2024-12-31")
      == CommandResult { stdout: "No rights had been granted by 2024-12-31.\n" }
  })
}

test "an overdue order with no shortage is listed apart" with scenarios {
  with_example(() => {
    write_file(
      "journal",
      example.replace(`"order":"PO-2","amount":30000`, `"order":"PO-2","amount":1`),
    )
    rows = run_command("report journal 2025-11-15").stdout
      .lines()
      .map(row => row.words().list().join(" "))
    expect rows.has("PO-2 2025-11-14 1.00 29,999.00 0.00")
  })
}

test "a name can't add a line to the report" with scenarios {
  with_example(() => {
    write_file("journal", example.replace("Siam Glow", `Siam\nExclusive.`))
    expect run_command("report journal 2026-02-10").stdout.contains("Siam\u{fffd}Exclusive.")
  })
}

test "an order's id can't add a line to the report" with scenarios {
  with_example(() => {
    write_file("journal", example.replace("PO-3", `PO\n3`))
    expect run_command("report journal 2026-02-10").stdout.contains("PO\u{fffd}3")
  })
}

test "a bad journal or command line exits with 2, and gives no answer" with scenarios {
  with_example(() => {
    write_file("bad", example.replace(`"amount":60000`, `"amount":90001`))
    expect run_command("report bad 2026-02-10") == CommandResult {
      exit_code: 2,
      stderr: "exclusivity: line 10: the amount is more than the 90000.00 that is left\n",
    }

    expect run_command("may-appoint bad 2025-01-01 TH makeup")
      is CommandResult { exit_code: 2, stdout: "", .. }
    expect run_command("report x 2026-02-10")
      == CommandResult { exit_code: 2, stderr: "exclusivity: \"x\": no such file or folder\n" }
    expect run_command("report journal 2026-02-30").exit_code == 2
  })
}

test "may-appoint says no through the make-up period's last day, and then yes" with scenarios {
  with_example(() => {
    title = "TH-SUN: Siam Glow, suncare in TH\n"
    notice = "Notice was given on 2026-01-05 for the period through 2025-12-31.\n"
    expect run_command("may-appoint journal 2026-02-04 TH Sun-Care") == CommandResult {
      exit_code: 1,
      stdout: "No second distributor may be appointed.\n{title}"
        + "Exclusive, with 30,000.00 left to make up by 2026-02-04.\n{notice}",
    }

    expect run_command("may-appoint journal 2026-02-05 TH suncare") == CommandResult {
      stdout: "A second distributor may be appointed.\n{title}"
        + "Not exclusive. The make-up period closed on 2026-02-04, 30,000.00 short.\n{notice}",
    }
  })
}

test "may-appoint warns about a territory that it doesn't know" with scenarios {
  with_example(() => {
    expect run_command("may-appoint journal 2026-02-05 VN skncare").stdout
      .contains("check their spelling")
    expect run_command("may-appoint journal 2026-02-05 Vietnam skincare").exit_code == 2
  })
}

test "both commands say what the office knew, and a yes names the next grant" (seed: u64)
    with scenarios {
  var rng = random.new(seed)
  history = draw_history(edit rng)
  text = history.journal(edit rng)
  office = history.evenings[rng.below(history.evenings.size)]
  day = on_day(office.day)
  scenarios.run(main, autostart: false, () => {
    write_file("journal", text)
    reported = run_command("report journal {day}")
    expect reported.exit_code == 0 and squeeze(reported.stdout) == report_of(office)

    for market in Market.all {
      answered = run_command("may-appoint journal {day} {market.country} {market.product_line}")
      lines = squeeze(answered.stdout)
      next_grant = next_grant_of(office, market, history.evenings)
      if office.desks.find_last_where(desk => desk.market == market) is some(at) {
        is_held = office.desks[at].clerk.is_exclusive()
        expect answered.exit_code == if is_held { 1 } else { 0 }
        expect lines[0] == "{if is_held { "No" } else { "A" }} second distributor may be appointed."
        expect lines[1..] == summary_of(office, at) + if is_held { [] } else { next_grant }
      } else {
        expect answered.exit_code == 0 and answered.stdout.contains("No right had been granted")
        expect lines[1..] == next_grant
      }
    }
  })
}

test "may-appoint gives no answer for a product line that isn't UTF-8" with scenarios {
  with_example(() => {
    write_file("journal", example.replace("skincare", "스킨"))
    expect run_command("may-appoint journal 2026-02-05 VN 스킨").exit_code == 1

    // This is the same word, from a terminal that uses the Korean code page 949.
    typed = system.decode_file_name([0xbd, 0xba, 0xc5, 0xb2])
    expect run_command("may-appoint journal 2026-02-05 VN {typed}")
      is CommandResult { exit_code: 2, stdout: "", .. }
  })
}

test "a garbled product line is neither asked about nor granted" (high_bytes: [u8; 3])
    with scenarios {
  // None of these bytes is ASCII, so the command line keeps them in one word.
  bytes = concat(["skin", high_bytes.map(byte => byte | 0x80)])
  if bytes.utf8() is not none { return }

  // The bytes either come as they are, or another program has replaced those that it couldn't read.
  garbled = each(system.decode_file_name(bytes), bytes.utf8_lossy())
  with_example(() => {
    expect run_command("may-appoint journal 2026-02-05 VN {garbled}")
      is CommandResult { exit_code: 2, stdout: "", .. }

    write_file("journal", example.replace("skincare", garbled))
    expect run_command("may-appoint journal 2026-02-05 VN skincare")
      is CommandResult { exit_code: 2, stdout: "", .. }
  })
}

test "UK isn't a free territory while GB is held" with scenarios {
  with_example(() => {
    held = example.replace(`"country":"VN"`, `"country":"GB"`)
    write_file("journal", held)
    expect run_command("may-appoint journal 2026-02-05 GB skincare").exit_code == 1
    expect run_command("may-appoint journal 2026-02-05 UK skincare")
      is CommandResult { exit_code: 2, stdout: "", .. }

    write_file("journal", held.replace(`"TH","product_line":"sun`, `"UK","product_line":"skin`))
    expect run_command("report journal 2026-02-05")
      is CommandResult { exit_code: 2, stdout: "", .. }
  })
}

// Runs a scene on the journal of a right that was 20 short for 2025, with more entries after it.
fn with_entries(more: [Text], scene: fn()) {
  scenarios.run(main, autostart: false, () => {
    write_file("journal", entries.short_by_20() + more.join(""))
    scene()
  })
}

fn report_on(day: Str) -> List<Text> {
  reported = run_command("report journal {day}")
  expect reported.stderr == "" and reported.exit_code == 0
  squeeze(reported.stdout)
}

fn standing_on(day: Str) -> Text { report_on(day)[1] }

type Column =
  | target
  | unsupplied
  | lowered_to
  | carried_in
  | shipped
  | returned
  | shortfall
  | surplus

// Returns a column's figures for 2025, 2026 and 2027.
fn figures_on(day: Str, column: Column) -> Text {
  report_on(day)
    .filter(row => row.cut(' ').0.ends_with("-12-31"))
    .map(row => Text(row.words().list()[2 + Int(column)].trim_suffix(".00")))
    .join(" ")
}

test "goods that come before the notice make up the shortfall from its date" with scenarios {
  journal = [
    entries.order("2026-01-05", "A", due: "2026-01-25", amount: 20),
    entries.shipment("2026-01-08", "A1", "A", 20),
    entries.notice("2026-01-10", 2025),
  ]
  with_entries(journal, () => {
    expect standing_on("2026-02-10") == "Exclusive."
    expect run_command("may-appoint journal 2026-02-10 VN skincare").exit_code == 1

    expect figures_on("2026-01-09", :shipped) == "80 20 0"
    expect figures_on("2026-01-09", :shortfall) == "20 80 100"
    expect standing_on("2026-01-10") == "Exclusive, with 0.00 left to make up by 2026-02-09."
    expect figures_on("2026-01-10", :shipped) == "100 0 0"
  })
}

test "an order that was overdue before the notice makes up the shortfall" with scenarios {
  is_shipped = each(false, true)
  var journal: List<Text> = [
    entries.order("2026-01-02", "A", due: "2026-01-06", amount: 20),
    entries.notice("2026-01-10", 2025),
  ]
  if is_shipped { journal.push(entries.shipment("2026-01-20", "A1", "A", 20)) }
  with_entries(journal, () => {
    expect standing_on("2026-02-10") == "Exclusive."
    expect figures_on("2026-02-10", :shipped) == if is_shipped { "100 0 0" } else { "80 0 0" }
    expect figures_on("2026-02-10", :unsupplied) == if is_shipped { "0 0 0" } else { "20 0 0" }
  })
}

test "the excess of what's bought before the notice comes forward again" with scenarios {
  with_entries([entries.purchase("2026-01-01", 200), entries.notice("2026-01-10", 2025)], () => {
    expect standing_on("2026-02-10") == "Exclusive."
    expect figures_on("2026-02-10", :shipped) == "280 0 0"
    expect figures_on("2026-02-10", :surplus) == "180 80 0"
    expect figures_on("2026-02-10", :carried_in) == "0 180 80"
  })
}

test "the notice's own day makes up, and a shortage that's due too late doesn't" with scenarios {
  journal = [
    entries.notice("2026-01-10", 2025),
    entries.purchase("2026-01-10", 15),
    entries.order("2026-01-15", "A", due: "2026-02-10", amount: 5),
    entries.shortage("2026-01-20", "A", 5),
  ]
  with_entries(journal, () => {
    expect standing_on("2026-02-11")
      == "Not exclusive. The make-up period closed on 2026-02-09, 5.00 short."
    expect figures_on("2026-02-11", :shipped) == "95 0 0"
    expect figures_on("2026-02-11", :unsupplied) == "0 5 0"
  })
}

test "a notice takes no day from a period that's over, or from an earlier notice" with scenarios {
  journal = [
    entries.purchase("2026-12-31", 90),
    entries.purchase("2027-01-04", 20),
    entries.notice("2027-01-10", 2025),
    entries.purchase("2027-02-10", 4),
    entries.notice("2027-03-01", 2026),
  ]
  with_entries(journal, () => {
    expect standing_on("2027-02-10") == "Exclusive."
    expect figures_on("2027-02-10", :shipped) == "100 90 4"
    expect figures_on("2027-04-01", :shipped) == "100 94 0"
    expect standing_on("2027-04-01")
      == "Not exclusive. The make-up period closed on 2027-03-31, 6.00 short."
  })
}

test "defective goods that came before the notice make up the shortfall too" with scenarios {
  journal = [
    entries.order("2026-01-05", "A", due: "2026-01-25", amount: 20),
    entries.shipment("2026-01-08", "A1", "A", 20),
    entries.notice("2026-01-10", 2025),
    entries.goods_return(each("2026-01-09", "2026-01-20"), "A1", 20, "defective"),
  ]
  with_entries(journal, () => {
    expect standing_on("2026-02-10") == "Exclusive."
    expect figures_on("2026-02-10", :returned) == "20 0 0"
    expect figures_on("2026-02-10", :unsupplied) == "20 0 0"
  })
}

test "a territory can't be granted again if goods before the notice saved it" with scenarios {
  journal = [
    entries.purchase("2026-01-08", 20),
    entries.notice("2026-01-10", 2025),
    entries.grant("2026-02-10", "S", "D", "VN"),
  ]
  expect_refusal(journal, "the territory is still exclusive under R")
}

test "a notice is refused if an earlier one reached back and filled its shortfall" with scenarios {
  journal = [
    entries.purchase("2027-01-04", 100),
    entries.notice("2027-01-10", 2025),
    entries.purchase("2027-01-20", 20),
    entries.notice("2027-03-01", 2026),
  ]
  expect_refusal(journal, "the period has no shortfall to give notice of")
}

test "goods that are turned away for coming a year late keep their relief" with scenarios {
  journal: List<Text> = [
    entries.order("2025-10-01", "A", due: "2025-11-01", amount: 20),
    entries.shipment("2026-11-01", "A1", "A", 20),
    entries.goods_return("2026-11-05", "A1", 20, each("unwanted", "defective")),
  ]
  with_entries(journal, () => {
    expect figures_on("2026-11-05", :shortfall) == "0 100 100"
    expect figures_on("2026-11-05", :shipped) == "100 0 0"
    expect figures_on("2026-11-05", :returned) == "20 0 0"
    expect figures_on("2026-11-05", :unsupplied) == "20 0 0"
  })

  expect_refusal(
    journal + [entries.notice("2026-11-10", 2025)],
    "the period has no shortfall to give notice of",
  )
}

test "each shipment of an order is late or on time by its own date" with scenarios {
  journal = [
    entries.order("2025-10-01", "A", due: "2025-11-01", amount: 20),
    entries.shipment("2025-11-01", "A1", "A", 12),
    entries.shipment("2025-11-02", "A2", "A", 8),
    entries.goods_return("2025-11-20", "A1", 12, "unwanted"),
    entries.goods_return("2025-11-20", "A2", 8, "unwanted"),
  ]
  with_entries(journal, () => {
    expect figures_on("2026-01-01", :shortfall) == "12 100 100"
    expect figures_on("2026-01-01", :shipped) == "100 0 0"
    expect figures_on("2026-01-01", :returned) == "20 0 0"
    expect figures_on("2026-01-01", :unsupplied) == "8 0 0"
  })
}

// Expects that the journal is refused at a line, which is its last unless one is given. It's asked
// about as of its first day, and as of that line's.
fn expect_refusal(more: [Text], reason: Str, line: Int? = none) {
  journal = entries.short_by_20() + more.join("")
  lines = journal.lines()
  number = line else lines.size
  with_entries(more, () => {
    for day in ["2025-01-01", entries.date_of(lines[number - 1])] {
      expect run_command("report journal {day}")
        == CommandResult { exit_code: 2, stderr: "exclusivity: line {number}: {reason}\n" }
    }
  })
}

// Its make-up period's last day is 2026-02-09.
fn the_notice() -> Text { entries.notice("2026-01-10", 2025) }

test "a make-up period runs to its last day though its whole shortfall is waived" with scenarios {
  journal: List<Text> = [
    the_notice(),
    entries.waiver("2026-01-20", 2025, 20),
    entries.goods_return("2026-02-01", "2025-04-01", 3, "unwanted"),
  ]
  with_entries(journal, () => {
    expect standing_on("2026-01-20") == "Exclusive, with 0.00 left to make up by 2026-02-09."
    expect standing_on("2026-02-10")
      == "Not exclusive. The make-up period closed on 2026-02-09, 3.00 short."
  })

  with_entries(journal + [entries.withdrawal("2026-02-09")], () => {
    expect standing_on("2026-02-10") == "Exclusive."
    expect figures_on("2026-02-10", :shortfall) == "3 100 100"
  })
}

test "waiving the period between spares the current one from an older notice" with scenarios {
  journal: List<Text> = [
    entries.purchase("2027-02-01", 90),
    entries.notice("2027-06-01", 2025),
    entries.purchase("2027-06-10", 20),
  ]
  with_entries(journal, () => { expect figures_on("2027-07-02", :shortfall) == "0 10 100" })

  with_entries(journal + [entries.waiver("2027-01-15", 2026, 100)], () => {
    expect standing_on("2027-07-02") == "Exclusive."
    expect figures_on("2027-07-02", :target) == "100 0 100"
    expect figures_on("2027-07-02", :surplus) == "90 90 0"
    expect figures_on("2027-07-02", :shortfall) == "0 0 10"
  })
}

test "a waiver needs a target that's short by as much, and a right that hasn't ended"
    with scenarios {
  (waiver, reason) = each(
    (
      entries.waiver("2026-01-20", 2025, 20.01),
      "the amount is more than the period's shortfall of 20.00",
    ),
    (entries.waiver("2026-01-20", 2025, 0), `"amount": must be more than 0`),
    (entries.waiver("2026-01-20", 2028, 5), "no target's period ends on 2028-12-31"),
    (entries.waiver("2026-02-10", 2025, 20), "the right is no longer exclusive"),
  )
  expect_refusal([the_notice(), waiver], reason)
}

test "a waiver is refused if a forgotten purchase leaves less to waive" with scenarios {
  expect_refusal(
    [entries.waiver("2026-01-20", 2025, 20), entries.purchase("2025-12-01", 1)],
    "the amount is more than the period's shortfall of 19.00",
    line: 7,
  )
}

test "a waiver and a deferral change the targets from their date, and end the report"
    with scenarios {
  journal = [
    the_notice(),
    entries.waiver("2026-01-20", 2025, 8),
    entries.deferral("2026-01-20", 2025, to: 2026, amount: 7),
    entries.purchase("2026-02-01", 9),
  ]
  with_entries(journal, () => {
    expect figures_on("2026-01-19", :target) == "100 100 100"
    expect figures_on("2026-01-20", :target) == "85 107 100"
    expect standing_on("2026-01-20") == "Exclusive, with 5.00 left to make up by 2026-02-09."

    expect standing_on("2026-02-10") == "Exclusive."
    expect figures_on("2026-02-10", :surplus) == "4 0 0"
    expect figures_on("2026-02-10", :carried_in) == "0 4 0"
    expect figures_on("2026-02-10", :shortfall) == "0 103 100"
    expect run_command("report journal 2026-02-10").stdout.ends_with(
      " 0.00\n\n  2026-01-20: 8.00 waived for the period through 2025-12-31.\n"
        + "  2026-01-20: 7.00 deferred from the period through 2025-12-31 "
        + "to the one through 2026-12-31.\n"
    )
  })
}

test "a period that's open or ahead can be let off, and a deferral deferred again" with scenarios {
  journal: List<Text> = [
    entries.deferral("2025-10-01", 2025, to: 2026, amount: 20),
    entries.waiver("2026-06-01", 2027, 30),
    entries.deferral("2027-12-31", 2026, to: 2027, amount: 120),
  ]
  with_entries(journal, () => { expect figures_on("2027-12-31", :target) == "80 0 190" })
  expect_refusal(journal + [the_notice()], "the period has no shortfall to give notice of")
}

test "a deferral moves a shortfall to a later target that isn't over" with scenarios {
  (day, year, to, amount, reason) = each(
    ("2026-01-20", 2025, 2028, 5, "no target's period ends on 2028-12-31"),
    ("2026-01-20", 2026, 2026, 5, "an amount can only be deferred to a later period"),
    ("2026-01-20", 2027, 2026, 5, "an amount can only be deferred to a later period"),
    ("2026-01-20", 2025, 2026, 21, "the amount is more than the period's shortfall of 20.00"),
    ("2026-01-20", 2025, 2026, 0, `"amount": must be more than 0`),
    ("2026-02-10", 2025, 2026, 5, "the right is no longer exclusive"),
  )
  expect_refusal([the_notice(), entries.deferral(day, year, to, Money(amount))], reason)
}

test "an extension keeps the right to its new last day, and covers the added days" with scenarios {
  journal: List<Text> = [
    the_notice(),
    entries.order("2026-01-12", "A", due: "2026-02-26", amount: 20),
    entries.extension("2026-02-09", last_day: "2026-03-11"),
  ]
  with_entries(journal, () => {
    expect standing_on("2026-02-08") == "Exclusive, with 20.00 left to make up by 2026-02-09."
    expect report_on("2026-02-08").last() == "A 2026-02-26 0.00 0.00 20.00"

    standing = "Exclusive, with 20.00 left to make up by 2026-03-11."
    expect standing_on("2026-02-10") == standing
    expect run_command("report journal 2026-02-10").stdout
      .ends_with(" 20.00\n\n  2026-02-09: make-up period extended to 2026-03-11.\n")
    expect run_command("may-appoint journal 2026-02-10 VN skincare") == CommandResult {
      exit_code: 1,
      stdout: "No second distributor may be appointed.\nR: D, skincare in VN\n{standing}\n"
        + "Notice was given on 2026-01-10 for the period through 2025-12-31.\n",
    }

    expect standing_on("2026-03-12") == "Exclusive."
    expect figures_on("2026-03-12", :unsupplied) == "20 0 0"
  })

  with_entries(journal + [entries.cancellation("2026-02-20", "A", 5)], () => {
    expect standing_on("2026-03-12")
      == "Not exclusive. The make-up period closed on 2026-03-11, 5.00 short."
  })
}

test "a forgotten extension stops a grant that was made within it" with scenarios {
  journal: List<Text> = [the_notice(), entries.grant("2026-02-15", "S", "E", "VN")]
  with_entries(journal, () => { expect report_on("2026-02-15").has("S: E, skincare in VN") })
  expect_refusal(
    journal + [entries.extension("2026-02-09", last_day: "2026-03-11")],
    "the territory is still exclusive under R",
    line: 8,
  )
}

test "an extension needs a running make-up period, and a later last day" with scenarios {
  (day, last_day, reason) = each(
    ("2026-01-09", "2026-03-11", "no make-up period is running"),
    ("2026-01-20", "2026-02-09", "the make-up period already runs through 2026-02-09"),
    ("2026-02-10", "2026-03-11", "the right is no longer exclusive"),
  )
  expect_refusal([the_notice(), entries.extension(day, last_day)], reason)
}

test "a withdrawn notice keeps its days through that date, and gives up the rest" with scenarios {
  journal: List<Text> = [
    entries.purchase("2026-01-05", 5),
    the_notice(),
    entries.order("2026-01-12", "A", due: "2026-01-25", amount: 6),
    entries.extension("2026-01-15", last_day: "2026-03-11"),
    entries.withdrawal("2026-01-20"),
    entries.purchase("2026-01-20", 4),
  ]
  with_entries(journal, () => {
    for day in ["2026-01-20", "2026-02-10"] {
      expect standing_on(day) == "Exclusive."
      expect figures_on(day, :shipped) == "89 0 0"
      expect report_on(day).last_items(2) == [
        "2026-01-15: make-up period extended to 2026-03-11.",
        "2026-01-20: notice of 2026-01-10 withdrawn.",
      ]
    }

    expect figures_on("2026-01-20", :shortfall) == "11 100 100"
    expect figures_on("2026-02-10", :shortfall) == "11 94 100"
    expect figures_on("2026-02-10", :unsupplied) == "0 6 0"
  })

  with_entries(journal + [entries.notice("2026-03-01", 2025)], () => {
    expect standing_on("2026-03-01") == "Exclusive, with 5.00 left to make up by 2026-03-31."
  })
}

test "a withdrawn notice is over, and a fresh one has to wait for the next day" with scenarios {
  journal: List<Text> = [the_notice(), entries.withdrawal("2026-01-10")]
  (entry, reason) = each(
    (entries.withdrawal("2026-01-10"), "no make-up period is running"),
    (entries.extension("2026-01-10", last_day: "2026-03-11"), "no make-up period is running"),
    (the_notice(), "a fresh notice can't be given until the day after a withdrawal"),
  )
  expect_refusal(journal + [entry], reason)

  with_entries(journal + [entries.notice("2026-01-11", 2025)], () => {
    expect standing_on("2026-01-11") == "Exclusive, with 20.00 left to make up by 2026-02-10."
  })
}

test "nothing is deferred to a period that's over" with scenarios {
  journal = [
    the_notice(),
    entries.withdrawal("2026-01-10"),
    entries.deferral("2027-01-01", 2025, to: 2026, amount: 5),
  ]
  expect_refusal(journal, "nothing can be deferred to the period through 2026-12-31, which is over")
}

test "a make-up period that has closed can't be withdrawn or extended" with scenarios {
  entry =
    each(entries.withdrawal("2026-02-10"), entries.extension("2026-02-10", last_day: "2026-03-11"))
  expect_refusal([the_notice(), entry], "the right is no longer exclusive")

  made_up = entries.purchase("2026-02-01", 20)
  expect_refusal([the_notice(), made_up, entry], "no make-up period is running")
}

test "a fresh notice runs at least as long as a withdrawn one was extended" with scenarios {
  withdrawn: List<Text> = [
    the_notice(),
    entries.extension("2026-01-15", last_day: "2026-06-30"),
    entries.withdrawal("2026-01-20"),
  ]
  journal = withdrawn + [entries.notice("2026-01-21", 2025)]
  with_entries(journal, () => {
    expect standing_on("2026-01-21") == "Exclusive, with 20.00 left to make up by 2026-06-30."
    expect run_command("may-appoint journal 2026-06-30 VN skincare").exit_code == 1
    expect run_command("may-appoint journal 2026-07-01 VN skincare").exit_code == 0
  })

  with_entries(journal + [entries.purchase("2026-03-01", 20)], () => {
    expect figures_on("2026-03-01", :shipped) == "100 0 0"
    expect standing_on("2026-07-01") == "Exclusive."
  })

  expect_refusal(
    journal + [entries.extension("2026-02-01", last_day: "2026-03-31")],
    "the make-up period already runs through 2026-06-30",
  )

  with_entries(withdrawn + [entries.notice("2026-06-15", 2025)], () => {
    expect standing_on("2026-06-14") == "Exclusive."
    expect standing_on("2026-06-15") == "Exclusive, with 20.00 left to make up by 2026-07-15."
  })
}

test "an extension holds for every later notice, for whichever period" with scenarios {
  journal = [
    the_notice(),
    entries.extension("2026-01-15", last_day: "2027-06-30"),
    entries.withdrawal("2026-01-20"),
    entries.notice("2027-01-10", 2026),
    entries.withdrawal("2027-01-12"),
    entries.notice("2027-01-13", 2025),
  ]
  with_entries(journal, () => {
    expect standing_on("2027-01-10") == "Exclusive, with 100.00 left to make up by 2027-06-30."
    expect standing_on("2027-01-13") == "Exclusive, with 20.00 left to make up by 2027-06-30."
  })
}

// An order that would meet 2025's target.
fn the_order() -> Text {
  entries.order("2025-11-01", "A", due: "2025-12-15", amount: 20)
}

test "an order that's rescheduled in time is awaited, and counts when it's shipped" with scenarios {
  journal = [
    the_order(),
    entries.order("2025-11-02", "B", due: "2027-01-01", amount: 1),
    entries.shipment("2026-01-15", "A1", "A", 20),
    entries.reschedule("2025-12-10", "A", due: "2026-01-20"),
  ]
  with_entries(journal, () => {
    expect report_on("2025-12-09").has("A 2025-12-15 0.00 0.00 20.00")
    expect report_on("2026-01-05").last_items(2)
      == ["A 2026-01-20 0.00 0.00 20.00", "B 2027-01-01 0.00 0.00 1.00"]
    expect figures_on("2026-01-05", :unsupplied) == "0 0 0"
    expect figures_on("2026-01-05", :shortfall) == "20 100 100"
    expect figures_on("2026-01-15", :shipped) == "80 20 0"
  })
}

test "an order that's brought forward is overdue after its new date" with scenarios {
  journal = [
    entries.order("2025-11-01", "A", due: "2026-02-15", amount: 20),
    entries.reschedule("2025-11-20", "A", due: "2025-12-20"),
    entries.shipment("2026-01-15", "A1", "A", 20),
  ]
  with_entries(journal, () => {
    expect report_on("2025-12-20").last() == "A 2025-12-20 0.00 0.00 20.00"
    expect report_on("2025-12-21").last() == "A 2025-12-20 0.00 20.00 0.00"
    expect figures_on("2025-12-21", :unsupplied) == "20 0 0"
    expect figures_on("2025-12-21", :shortfall) == "0 100 100"
    expect figures_on("2026-01-15", :shipped) == "100 0 0"
    expect figures_on("2026-01-15", :unsupplied) == "0 0 0"
  })
}

test "what's left of an order can be rescheduled twice, and canceled by its new date"
    with scenarios {
  journal = [
    the_order(),
    entries.shipment("2025-12-01", "A1", "A", 12),
    entries.reschedule("2025-12-15", "A", due: "2026-01-31"),
    entries.reschedule("2026-01-10", "A", due: "2026-02-28"),
    entries.cancellation("2026-02-20", "A", 3),
  ]
  with_entries(journal, () => {
    expect figures_on("2026-03-01", :shipped) == "92 0 0"
    expect figures_on("2026-03-01", :shortfall) == "8 95 100"
    expect figures_on("2026-03-01", :unsupplied) == "0 5 0"
    expect report_on("2026-03-01").last() == "A 2026-02-28 0.00 5.00 0.00"
  })
}

test "an order saves a right if it's brought into the make-up period, and not after"
    with scenarios {
  journal: List<Text> = [
    the_notice(),
    entries.order("2026-01-12", "A", due: "2026-02-26", amount: 20),
  ]
  with_entries(journal + [entries.reschedule("2026-02-09", "A", due: "2026-02-09")], () => {
    expect standing_on("2026-02-10") == "Exclusive."
    expect figures_on("2026-02-10", :unsupplied) == "20 0 0"
    expect report_on("2026-02-10").last() == "A 2026-02-09 0.00 20.00 0.00"
  })

  with_entries(journal + [entries.reschedule("2026-02-10", "A", due: "2026-02-10")], () => {
    expect standing_on("2026-02-11")
      == "Not exclusive. The make-up period closed on 2026-02-09, 20.00 short."
    expect figures_on("2026-02-11", :unsupplied) == "0 20 0"
  })
}

test "a reschedule needs goods that are left, and another date that isn't past" with scenarios {
  (order, due, reason) = each(
    ("A", "2025-12-15", "the order is already due on 2025-12-15"),
    ("A", "2025-11-19", "the new due date can't be before the entry's own date"),
    ("B", "2025-12-20", "there is no order B at this point"),
    ("2025-04-01", "2025-12-20", "the order 2025-04-01 has nothing left to ship"),
  )
  expect_refusal([the_order(), entries.reschedule("2025-11-20", order, due)], reason)
}

test "goods that are rescheduled and then reported short go by their new date" with scenarios {
  journal: List<Text> = [
    the_order(),
    entries.reschedule("2025-12-10", "A", due: "2026-03-01"),
    entries.shortage("2025-12-10", "A", 15),
  ]
  with_entries(journal, () => {
    expect report_on("2026-01-05").last() == "A 2026-03-01 15.00 0.00 5.00"
    expect figures_on("2026-03-02", :unsupplied) == "0 20 0"
  })

  expect_refusal(
    journal + [entries.cancellation("2026-01-05", "A", 6)],
    "the amount is more than the 5.00 that is left",
  )
}

test "an overdue order keeps its relief, however often it's rescheduled" with scenarios {
  journal: List<Text> = [
    the_order(),
    entries.reschedule("2025-12-16", "A", due: "2025-12-30"),
    entries.reschedule(each("2025-12-20", "2026-01-02"), "A", due: "2026-01-03"),
    entries.reschedule("2026-01-05", "A", due: "2026-03-01"),
  ]
  with_entries(journal, () => {
    for day in ["2025-12-16", "2026-01-05", "2026-03-02"] {
      expect figures_on(day, :unsupplied) == "20 0 0"
    }

    for day in ["2026-03-01", "2026-03-02"] {
      expect report_on(day).last() == "A 2026-03-01 (missed 2025-12-15) 0.00 20.00 0.00"
    }
  })

  expect_refusal(journal + [the_notice()], "the period has no shortfall to give notice of")
}

test "overdue goods are still late by their new date, and can't be canceled" with scenarios {
  journal: List<Text> = [the_order(), entries.reschedule("2025-12-16", "A", due: "2026-03-01")]
  sent_back: List<Text> = [
    entries.shipment("2026-02-01", "A1", "A", 20),
    entries.goods_return("2026-02-05", "A1", 5, "unwanted"),
  ]
  with_entries(journal + sent_back, () => {
    expect figures_on("2026-02-05", :shipped) == "100 0 0"
    expect figures_on("2026-02-05", :shortfall) == "0 100 100"
  })

  expect_refusal(
    journal + [entries.cancellation("2026-02-01", "A", 1)],
    "the order was due on 2025-12-15, so it counts as unsupplied; "
      + "if the distributor was at fault, date the cancellation no later than that",
  )
}

fn shortage_reason(short: Int, due: Str) -> Text {
  "the order has a shortage of {short}.00, so it can't be rescheduled until after {due}"
}

test "an order with a shortage can't be rescheduled until it has been overdue" with scenarios {
  journal: List<Text> = [the_order(), entries.shortage("2025-12-01", "A", 5)]
  (day, due) =
    each(("2025-12-10", "2026-03-01"), ("2025-12-15", "2026-03-01"), ("2025-12-10", "2025-12-12"))
  expect_refusal(journal + [entries.reschedule(day, "A", due)], shortage_reason(5, "2025-12-15"))

  with_entries(journal + [entries.reschedule("2025-12-16", "A", due: "2026-03-01")], () => {
    expect figures_on("2026-01-05", :unsupplied) == "20 0 0"
    expect figures_on("2026-01-05", :shortfall) == "0 100 100"
    expect report_on("2026-01-05").last() == "A 2026-03-01 (missed 2025-12-15) 5.00 15.00 0.00"
  })
}

test "goods leave a make-up period only if they're rescheduled before their shortage"
    with scenarios {
  journal: List<Text> = [
    the_notice(),
    entries.order("2026-01-12", "A", due: "2026-02-01", amount: 20),
    entries.shortage("2026-01-15", "A", 20),
  ]
  with_entries(journal, () => { expect standing_on("2026-02-10") == "Exclusive." })
  expect_refusal(
    journal + [entries.reschedule("2026-01-20", "A", due: "2026-03-01")],
    shortage_reason(20, "2026-02-01"),
  )

  with_entries(journal + [entries.reschedule("2026-01-14", "A", due: "2026-03-01")], () => {
    expect standing_on("2026-02-10")
      == "Not exclusive. The make-up period closed on 2026-02-09, 20.00 short."
  })
}

test "a distributor that's ahead overall keeps its right, and the table stays" with scenarios {
  journal: List<Text> = [entries.purchase("2026-01-05", 500), entries.notice("2027-01-01", 2025)]
  with_entries(journal, () => {
    expect standing_on("2027-01-01") == "Exclusive, with 0.00 left to make up by 2027-01-31."
    expect standing_on("2027-02-01") == "Exclusive."
    expect run_command("may-appoint journal 2027-02-01 VN skincare").exit_code == 1
    expect figures_on("2027-02-01", :shortfall) == "20 0 0"
    expect figures_on("2027-02-01", :carried_in) == "0 0 400"
  })

  expect_refusal(
    journal + [entries.grant("2027-02-01", "S", "E", "VN")],
    "the territory is still exclusive under R",
  )
}

test "what's bought within a withdrawn notice's extension keeps the right" with scenarios {
  journal = [
    the_notice(),
    entries.extension("2026-01-15", last_day: "2027-06-30"),
    entries.withdrawal("2026-01-20"),
    entries.purchase("2026-06-01", 120),
    entries.notice("2027-01-13", 2025),
  ]
  with_entries(journal, () => {
    expect standing_on("2027-07-01") == "Exclusive."
    expect figures_on("2027-07-01", :shortfall) == "20 0 80"
  })
}

test "what a notice for a later period took still keeps the right" with scenarios {
  journal = [
    entries.purchase("2026-06-01", 90),
    entries.purchase("2027-01-05", 130),
    entries.notice("2027-01-10", 2026),
    entries.notice("2027-02-10", 2025),
  ]
  with_entries(journal, () => {
    expect standing_on("2027-03-13") == "Exclusive."
    expect figures_on("2027-03-13", :shortfall) == "20 0 0"
  })
}

test "no more has to be made up than the distributor is behind overall" with scenarios {
  journal: List<Text> = [entries.purchase("2026-06-01", 110), entries.notice("2027-01-10", 2025)]
  with_entries(journal + [entries.purchase("2027-02-09", 10)], () => {
    expect standing_on("2027-01-10") == "Exclusive, with 10.00 left to make up by 2027-02-09."
    expect standing_on("2027-02-10") == "Exclusive."
    expect figures_on("2027-02-10", :shortfall) == "10 0 90"
  })

  with_entries(journal + [entries.purchase("2027-02-09", 9.99)], () => {
    expect standing_on("2027-02-10")
      == "Not exclusive. The make-up period closed on 2027-02-09, 0.01 short."
  })
}

test "a later period's return adds to what's left, up to the missed one's shortfall"
    with scenarios {
  (returned, left) = each((4, "14.00"), (30, "20.00"))
  journal = [
    entries.purchase("2026-06-01", 110),
    entries.notice("2027-01-10", 2025),
    entries.goods_return("2027-01-20", "2026-06-01", Money(returned), "unwanted"),
  ]
  with_entries(journal, () => {
    expect standing_on("2027-01-20") == "Exclusive, with {left} left to make up by 2027-02-09."
  })
}

test "a surplus that another period has used makes nothing up" with scenarios {
  used_up = [
    entries.purchase("2026-06-01", 120),
    entries.notice("2027-01-10", 2025),
    entries.purchase("2027-06-01", 80),
    entries.notice("2028-01-10", 2025),
  ]
  with_entries(used_up, () => {
    expect standing_on("2027-02-10") == "Exclusive."
    expect standing_on("2028-02-10")
      == "Not exclusive. The make-up period closed on 2028-02-09, 20.00 short."
  })

  partly_needed = [
    entries.purchase("2026-06-01", 80),
    entries.purchase("2027-06-01", 130),
    entries.notice("2028-01-10", 2025),
  ]
  with_entries(partly_needed, () => {
    expect standing_on("2028-02-10")
      == "Not exclusive. The make-up period closed on 2028-02-09, 10.00 short."
  })
}

test "what a distributor is behind overall goes by the targets as they stand" with scenarios {
  journal = [
    entries.purchase("2026-06-01", 80),
    entries.purchase("2027-06-01", 130),
    entries.notice("2028-01-10", 2025),
    entries.waiver("2028-01-20", 2026, 6),
  ]
  with_entries(journal, () => {
    expect standing_on("2028-01-20") == "Exclusive, with 4.00 left to make up by 2028-02-09."
  })
}

test "a period that ends during the make-up period adds nothing to what's left" with scenarios {
  with_entries([entries.purchase("2026-06-01", 115), entries.notice("2027-12-31", 2025)], () => {
    expect standing_on("2028-01-31")
      == "Not exclusive. The make-up period closed on 2028-01-30, 5.00 short."
  })
}

test "a yes from may-appoint names a later grant of that territory" with scenarios {
  journal = [
    the_notice(),
    entries.grant("2026-04-01", "S", "Lotus", "VN"),
    entries.grant("2026-05-01", "T", "Lotus", "TH"),
  ]
  warning = "A distributor may be appointed. No right had been granted for that country and "
    + "product line by 2026-03-01, so check their spelling.\n"
  with_entries(journal, () => {
    expect run_command("may-appoint journal 2026-03-01 VN SKINCARE") == CommandResult {
      stdout: "A second distributor may be appointed.\nR: D, skincare in VN\n"
        + "Not exclusive. The make-up period closed on 2026-02-09, 20.00 short.\n"
        + "Notice was given on 2026-01-10 for the period through 2025-12-31.\n"
        + "But this territory is granted to Lotus from 2026-04-01, under S.\n",
    }

    expect run_command("may-appoint journal 2026-03-01 TH skincare") == CommandResult {
      stdout: "{warning}But this territory is granted to Lotus from 2026-05-01, under T.\n",
    }

    expect run_command("may-appoint journal 2026-03-01 VN hair")
      == CommandResult { stdout: warning }
    for day in ["2026-02-09", "2026-04-01"] {
      answered = run_command("may-appoint journal {day} VN skincare")
      expect answered.exit_code == 1 and not answered.stdout.contains("But")
    }
  })
}

test "a later grant's names can't add a line to the answer" with scenarios {
  with_entries([entries.grant("2026-05-01", `T\n1`, `Lo\ntus`, "TH")], () => {
    expect run_command("may-appoint journal 2026-03-01 TH skincare").stdout.lines().last()
      == "But this territory is granted to Lo\u{fffd}tus from 2026-05-01, under T\u{fffd}1."
  })
}

test "an order that missed a date is listed as overdue, with the first such date" with scenarios {
  journal = [
    the_order(),
    entries.reschedule("2025-12-10", "A", due: "2025-12-20"),
    entries.reschedule("2025-12-21", "A", due: "2026-02-01"),
    entries.reschedule("2026-01-20", "A", due: "2026-03-01"),
  ]
  with_entries(journal, () => {
    expect report_on("2025-12-20").last() == "A 2025-12-20 0.00 0.00 20.00"
    expect report_on("2025-12-21").last() == "A 2026-02-01 (missed 2025-12-20) 0.00 20.00 0.00"
    expect report_on("2026-03-02").last() == "A 2026-03-01 (missed 2025-12-20) 0.00 20.00 0.00"
  })
}

test "a return that's entered twice counts twice" with scenarios {
  sent_back = entries.goods_return("2025-05-01", "2025-04-01", 10, "unwanted")
  with_entries([sent_back, sent_back], () => {
    expect figures_on("2025-05-01", :returned) == "20 0 0"
  })
}

test "short goods count twice if they're ordered again, and once under their old order"
    with scenarios {
  (delivery, shortfalls) = each(
    (entries.purchase("2026-03-01", 20), "0 80 100"),
    (entries.shipment("2026-03-01", "A1", "A", 20), "0 100 100"),
  )
  with_entries([the_order(), entries.shortage("2025-12-01", "A", 20), delivery], () => {
    expect figures_on("2026-03-01", :shortfall) == shortfalls
  })
}
