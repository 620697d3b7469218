// Writes what an office did as a journal with its dates out of order, and replays that as of any
// day.
import random
import ./journal { BadLine, replay }
import ./model { Clerk, Step, on_day }
import ./office { Act, Office, expect_same_answers, right_id }

pub data Line { day: Int, text: Text, is_refused: Bool }

// `evenings` has the office as it stood after each day's entries, from the day before the first.
pub data History { lines: List<Line>, evenings: List<Office> }

fn field(name: Str, text: Str) -> Text { `"` + name + `":"` + text + `"` }

// The journal's format is written out here, so that the test doesn't share it with the reader.
fn fields_for(clerk: Clerk, step: Step) -> List<Text> {
  match step {
    :target(through, amount) => [
      field("type", "target"),
      field("through", "{on_day(through)}"),
      amount_field(amount),
    ]
    :order(due, amount) => [
      field("type", "order"),
      field("id", "{clerk.orders.size}"),
      field("due", "{on_day(due)}"),
      amount_field(amount),
    ]
    :ship(order, amount) => [
      field("type", "shipment"),
      field("id", "{clerk.shipments.size}"),
      field("order", "{order}"),
      amount_field(amount),
    ]
    :shortage(order, amount) => [
      field("type", "shortage"),
      field("order", "{order}"),
      amount_field(amount),
    ]
    :cancel(order, amount) => [
      field("type", "cancellation"),
      field("order", "{order}"),
      amount_field(amount),
    ]
    :reschedule(order, due) => [
      field("type", "reschedule"),
      field("order", "{order}"),
      field("due", "{on_day(due)}"),
    ]
    :take_back(shipment, amount, is_defective) => [
      field("type", "return"),
      field("shipment", "{shipment}"),
      field("reason", if is_defective { "defective" } else { "unwanted" }),
      amount_field(amount),
    ]
    :notice(period) => [field("type", "notice"), field("period_through", "{clerk.end_of(period)}")]
    :waive(period, amount) => [
      field("type", "waiver"),
      field("period_through", "{clerk.end_of(period)}"),
      amount_field(amount),
    ]
    :defer(period, to, amount) => [
      field("type", "deferral"),
      field("period_through", "{clerk.end_of(period)}"),
      field("to_through", "{clerk.end_of(to)}"),
      amount_field(amount),
    ]
    :extend(last_day) => [field("type", "extension"), field("last_day", "{on_day(last_day)}")]
    :withdraw => [field("type", "withdrawal")]
  }
}

fn amount_field(amount: Int) -> Text { `"amount":` + "{amount}" }

fn line_for(office: Office, act: Act) -> Text {
  var fields: List<Text> = [field("date", "{on_day(office.day)}")]
  match act {
    :grant(desk) => fields.append([
      field("right", right_id(office.desks.size)),
      field("type", "grant"),
      field("distributor", "D{office.desks.size}"),
      field("country", desk.market.country),
      field("product_line", desk.product_line),
      `"make_up_days":` + "{desk.clerk.make_up_days}",
    ])
    :enter(at, step) => {
      fields.push(field("right", right_id(at)))
      fields.append(fields_for(office.desks[at].clerk, step))
    }
  }

  "\{" + fields.join(",") + "}"
}

// The last days have no entries, so that every order falls due and every make-up period closes.
pub fn draw_history(edit rng: random.Rng) -> History {
  var office = Office {}, lines = List<Line>(), evenings: List<Office> = [Office { day: -1 }]
  for day in 0..70 {
    if day < 60 and rng.below(3) > 0 {
      for _ in 0..rng.below(14) {
        act = office.draw_act(edit rng)
        text = line_for(office, act)
        lines.push(Line { day, text, is_refused: not office.enter(act) })
      }
    }

    evenings.push(office)
    office.close_day()
  }

  History { lines, evenings }
}

// Puts lines in any order that keeps each day's own lines in theirs.
fn mix_days(lines: [Line], edit rng: random.Rng) -> List<Line> {
  var days = lines.map(line => line.day), waiting = Map<Int, List<Line>>()
  rng.shuffle(edit days)
  for line in reverse lines { waiting.get_or_insert(line.day, []).push(line) }

  var mixed = List<Line>()
  for day in days {
    mixed.push(waiting[day].pop() else panic("each line has its turn"))
  }

  mixed
}

fn text_of(lines: [Line]) -> Text { lines.map(line => line.text).join("\n") }

// Returns a journal of the entries that were accepted.
pub fn History.journal(self, edit rng: random.Rng) -> Text {
  text_of(mix_days(@lines.filter(line => not line.is_refused), edit rng))
}

test "a journal in any order gives the answers that the office had on each day" (seed: u64) {
  var rng = random.new(seed)
  history = draw_history(edit rng)
  journal = history.journal(edit rng)
  last = history.evenings.size - 1
  for at in [0, 1, rng.below(last), rng.below(last), rng.below(last), last] {
    office = history.evenings[at]
    expect_same_answers(replay(journal, on_day(office.day)), office)
  }
}

test "an entry that the office refused stops the journal at its line, as of any day" (seed: u64) {
  var rng = random.new(seed)
  history = draw_history(edit rng)
  refused = List.filled_by(history.lines.size, at => at).filter(at => history.lines[at].is_refused)
  chosen = rng.choice(refused) else panic("a history has dozens of refused entries")

  var lines = List<Line>()
  for at, line in history.lines {
    if at == chosen or not line.is_refused { lines.push(line) }
  }

  mixed = mix_days(lines, edit rng)
  position = mixed.find_where(line => line.is_refused) else panic("one was kept")
  bad_day = mixed[position].day
  for day in [-1, bad_day - 1, bad_day, 70] {
    expect replay(text_of(mixed), on_day(day)) fails BadLine { number, .. }
      and number == position + 1
  }
}
