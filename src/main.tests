// These tests run the real main on a simulated machine. They cover the command's arguments, output
// and exit codes. The tests in cases/ use it to try the rules, with a file for each subject.
import random
import server/scenarios { CommandResult, run_command, write_file }
import ./history { draw_history }
import ./model { on_day }
import ./office { Market }
import ./printout { next_grant_of, report_of, squeeze, summary_of }

const example: [u8] = embed "../example/journal.jsonl"
const example_report: Str = embed "../example/report.txt"

pub fn with_journal(contents: [u8], scene: fn()) {
  scenarios.run(main, autostart: false, () => {
    write_file("journal", contents)
    scene()
  })
}

fn with_example(scene: fn()) { with_journal(example, scene) }

test "the report shows each right's standing, periods and unfilled orders" with scenarios {
  with_example(() => {
    expect run_command("report journal 2026-02-10") == CommandResult { stdout: example_report }
    expect run_command("report journal 2026-03-12").stdout.lines()[1] == "Exclusive."
    expect run_command("report journal 2024-12-31")
      == CommandResult { stdout: "No rights had been granted by 2024-12-31.\n" }
  })
}

test "an overdue order with no shortage is listed apart" with scenarios {
  with_example(() => {
    write_file(
      "journal",
      example.replace(`"order":"PO-2","amount":30000`, `"order":"PO-2","amount":1`),
    )
    rows = run_command("report journal 2025-11-15").stdout
      .lines()
      .map(row => row.words().list().join(" "))
    expect rows.has("PO-2 2025-11-14 1.00 29,999.00 0.00")
  })
}

test "a name can't add a line to the report" with scenarios {
  with_example(() => {
    write_file("journal", example.replace("Siam Glow", `Siam\nExclusive.`))
    expect run_command("report journal 2026-02-10").stdout.contains("Siam\u{fffd}Exclusive.")
  })
}

test "an order's id can't add a line to the report" with scenarios {
  with_example(() => {
    write_file("journal", example.replace("PO-3", `PO\n3`))
    expect run_command("report journal 2026-02-10").stdout.contains("PO\u{fffd}3")
  })
}

test "may-appoint says no through the make-up period's last day, and then yes" with scenarios {
  with_example(() => {
    title = "TH-SUN: Siam Glow, suncare in TH\n"
    notice = "Notice was given on 2026-01-05 for the period through 2025-12-31.\n"
    expect run_command("may-appoint journal 2026-02-04 TH Sun-Care") == CommandResult {
      exit_code: 1,
      stdout: "No second distributor may be appointed.\n{title}"
        + "Exclusive, with 30,000.00 left to make up by 2026-02-04.\n{notice}",
    }

    expect run_command("may-appoint journal 2026-02-05 TH suncare") == CommandResult {
      stdout: "A second distributor may be appointed.\n{title}"
        + "Not exclusive. The make-up period closed on 2026-02-04, 30,000.00 short.\n{notice}",
    }
  })
}

test "may-appoint warns about a territory that it doesn't know" with scenarios {
  with_example(() => {
    expect run_command("may-appoint journal 2026-02-05 VN skncare").stdout
      .contains("check their spelling")
    expect run_command("may-appoint journal 2026-02-05 Vietnam skincare").exit_code == 2
  })
}

test "a bad journal or command line exits with 2, and gives no answer" with scenarios {
  with_example(() => {
    write_file("bad", example.replace(`"amount":60000`, `"amount":90001`))
    expect run_command("report bad 2026-02-10") == CommandResult {
      exit_code: 2,
      stderr: "exclusivity: line 10: the amount is more than the 90000.00 that is left\n",
    }

    expect run_command("may-appoint bad 2025-01-01 TH makeup")
      is CommandResult { exit_code: 2, stdout: "", .. }
    expect run_command("report x 2026-02-10")
      == CommandResult { exit_code: 2, stderr: "exclusivity: \"x\": no such file or folder\n" }
    expect run_command("report journal 2026-02-30").exit_code == 2
  })
}

test "may-appoint gives no answer for a product line that isn't UTF-8" with scenarios {
  with_example(() => {
    write_file("journal", example.replace("skincare", "스킨"))
    expect run_command("may-appoint journal 2026-02-05 VN 스킨").exit_code == 1

    // This is the same word, from a terminal that uses the Korean code page 949.
    typed = system.decode_file_name([0xbd, 0xba, 0xc5, 0xb2])
    expect run_command("may-appoint journal 2026-02-05 VN {typed}")
      is CommandResult { exit_code: 2, stdout: "", .. }
  })
}

test "a garbled product line is neither asked about nor granted" (high_bytes: [u8; 3])
    with scenarios {
  // None of these bytes is ASCII, so the command line keeps them in one word.
  bytes = concat(["skin", high_bytes.map(byte => byte | 0x80)])
  if bytes.utf8() is not none { return }

  // The bytes either come as they are, or another program has replaced those that it couldn't read.
  garbled = each(system.decode_file_name(bytes), bytes.utf8_lossy())
  with_example(() => {
    expect run_command("may-appoint journal 2026-02-05 VN {garbled}")
      is CommandResult { exit_code: 2, stdout: "", .. }

    write_file("journal", example.replace("skincare", garbled))
    expect run_command("may-appoint journal 2026-02-05 VN skincare")
      is CommandResult { exit_code: 2, stdout: "", .. }
  })
}

test "UK isn't a free territory while GB is held" with scenarios {
  with_example(() => {
    held = example.replace(`"country":"VN"`, `"country":"GB"`)
    write_file("journal", held)
    expect run_command("may-appoint journal 2026-02-05 GB skincare").exit_code == 1
    expect run_command("may-appoint journal 2026-02-05 UK skincare")
      is CommandResult { exit_code: 2, stdout: "", .. }

    write_file("journal", held.replace(`"TH","product_line":"sun`, `"UK","product_line":"skin`))
    expect run_command("report journal 2026-02-05")
      is CommandResult { exit_code: 2, stdout: "", .. }
  })
}

test "both commands say what the office knew, and a yes names the next grant" (seed: u64)
    with scenarios {
  var rng = random.new(seed)
  history = draw_history(edit rng)
  text = history.journal(edit rng)
  office = history.evenings[rng.below(history.evenings.size)]
  day = on_day(office.day)
  with_journal(text, () => {
    reported = run_command("report journal {day}")
    expect reported.exit_code == 0 and squeeze(reported.stdout) == report_of(office)

    for market in Market.all {
      answered = run_command("may-appoint journal {day} {market.country} {market.product_line}")
      lines = squeeze(answered.stdout)
      next_grant = next_grant_of(office, market, history.evenings)
      if office.desks.find_last_where(desk => desk.market == market) is some(at) {
        is_held = office.desks[at].clerk.is_exclusive()
        expect answered.exit_code == if is_held { 1 } else { 0 }
        expect lines[0] == "{if is_held { "No" } else { "A" }} second distributor may be appointed."
        expect lines[1..] == summary_of(office, at) + if is_held { [] } else { next_grant }
      } else {
        expect answered.exit_code == 0 and answered.stdout.contains("No right had been granted")
        expect lines[1..] == next_grant
      }
    }
  })
}
