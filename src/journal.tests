import ./helpers { date }

const warned = [
  `{"date":"2025-01-01","right":"R","type":"grant","distributor":"Hoa Sen","country":"VN","product_line":"skincare","make_up_days":60}`,
  `{"date":"2025-01-01","right":"R","type":"target","through":"2025-12-31","amount":100}`,
  `{"date":"2026-01-10","right":"R","type":"notice","period_through":"2025-12-31"}`,
]

fn journal_with(lines: [Str]) -> Text { warned.join("\n") + "\n" + lines.join("\n") }

fn is_exclusive_on(journal: Str, day: Str) -> Bool {
  replay(journal, date(day)).rights["R"].is_exclusive()
}

// Returns what's wrong with a line that's added to the journal.
fn problem_with(line: Str) -> Text {
  _ = replay(journal_with([line]), date("2025-01-01")) catch bad {
    return "{bad.number}: {bad.message}"
  }

  "nothing"
}

test "a journal is replayed as of any day" {
  journal = journal_with([])
  expect replay(journal, date("2024-12-31")).rights.is_empty()
  expect is_exclusive_on(journal, "2025-01-01") and is_exclusive_on(journal, "2026-03-11")
  expect not is_exclusive_on(journal, "2026-03-12")
  expect replay("", date("2026-01-01")).rights.is_empty()
}

test "an entry that was forgotten takes effect on its own date" {
  journal = journal_with([
    `{"date":"2026-04-01","right":"R","type":"shortage","order":"A","amount":100}`,
    `{"date":"2026-02-01","right":"R","type":"order","id":"A","due":"2026-03-01","amount":100}`,
  ])
  expect is_exclusive_on(journal, "2026-04-01")
}

test "a notice that a forgotten order shows to be unfounded is refused" {
  order =
    `{"date":"2025-12-01","right":"R","type":"order","id":"A","due":"2025-12-31","amount":100}`
  expect problem_with(order) == "3: the period has no shortfall to give notice of"
}

test "a byte-order mark, CR LF and blank lines are accepted" {
  expect is_exclusive_on("\u{feff}" + warned.join("\r\n\r\n"), "2026-01-10")
}

test "a malformed line is named, with its field" {
  order = `{"date":"2026-02-01","right":"R","type":"order","id":"A","due":"2026-03-01","amount":1}`
  expect problem_with(order) == "nothing"
  expect problem_with(order.replace(":1}", ":0}")) == `4: "amount": must be more than 0`
  expect problem_with(order.replace(":1}", ":1.005}"))
    == `4: "amount": must have at most 2 digits after the point`
  expect problem_with(order.replace(":1}", ":1e30}")) == `4: "amount": is out of range`
  expect problem_with(order.replace("02-01", "02-30"))
    == `4: "date": must be a date, such as 2026-01-02`
  expect problem_with(order.replace(":1}", `:1,"ammount":2}`))
    == "4: ammount isn't allowed here. Did you mean amount?"
  expect problem_with(order[..30]) == "4: must be JSON, but ends too soon"
  expect problem_with(warned[0].replace("VN", "Vietnam"))
    == `4: "country": must be a country's ISO 3166 code, such as VN or GB`
  expect problem_with(warned[0].replace("60", "0")) == `4: "make_up_days": must be at least 1`
}

// Returns what's wrong with one or more entries for R, each given from its type on.
fn problem_on(day: Str, entries: [Str]) -> Text {
  lines = entries.map(entry => `{"date":"` + day + `","right":"R","type":` + entry + "}")
  problem_with(lines.join("\n"))
}

test "an entry that can't be true is named, with the reason" {
  day = "2026-02-01"
  order = `"order","id":"A","due":"2026-02-01","amount":1`
  expect problem_with(warned[0]) == "4: a right with this id has already been granted"
  expect problem_with(warned[0].replace(`"R"`, `"S"`))
    == "4: the territory is still exclusive under R"
  expect problem_with(warned[1]) == "4: there are already targets through 2025-12-31"
  expect problem_on(day, [`"target","through":"2026-01-31","amount":1`])
    == "4: a target can't be entered after its period has ended"
  expect problem_on(day, [order, order]) == "5: the id A is already in use"
  expect problem_on("2026-02-02", [order]) == "4: an order can't be due before it's placed"
  expect problem_on(day, [`"shortage","order":"A","amount":1`])
    == "4: there is no order A at this point"
  expect problem_on(day, [`"return","shipment":"A","amount":1,"reason":"unwanted"`])
    == "4: there is no shipment A at this point"

  notice = `"notice","period_through":"2025-12-31"`
  expect problem_on("2025-12-31", [notice]) == "4: a notice can't be given until its period is over"
  expect problem_on("2026-03-11", [notice]) == "4: another make-up period runs through 2026-03-11"
  expect problem_on("2026-03-12", [notice]) == "4: the right is no longer exclusive"
}

test "a withdrawal has no fields of its own" {
  expect problem_on("2026-02-01", [`"withdrawal"`]) == "nothing"
  expect problem_on("2026-02-01", [`"withdrawal","amount":5`])
    == "4: the name at column 54 isn't allowed here"
}

test "a make-up period that no calendar can hold is refused" {
  journal = journal_with([]).replace(":60}", ":{Int.max_value()}}")
  expect replay(journal, date("2026-01-10")) fails BadLine { number: 3, .. }
}

test "a damaged journal is replayed or refused, and never panics" (position: u16, new_byte: u8?) {
  var bytes = copy journal_with([]).bytes
  index = Int(position) % bytes.size
  if new_byte is some(byte) { bytes[index] = byte } else { bytes.truncate(index) }
  _ = replay(bytes.utf8_lossy(), date("2027-01-01")) catch bad { expect bad.number >= 1 }
}
