// What the command should print for an office, with one space between columns and no blank lines.
import ./model { Clerk, on_day }
import ./office { Market, Office, right_id }

pub fn squeeze(output: Str) -> List<Text> {
  output.lines().filter(line => not line.is_blank()).map(line => line.words().list().join(" "))
}

pub fn report_of(office: Office) -> List<Text> {
  if office.desks.is_empty() {
    return ["No rights had been granted by {on_day(office.day)}."]
  }

  var lines = List<Text>()
  for at, desk in office.desks {
    lines.append(summary_of(office, at) + periods_of(desk.clerk) + unfilled_orders_of(desk.clerk))
    lines.append(desk.clerk.memos.map(memo => "{on_day(memo.day)}: {memo.words}."))
  }

  lines
}

pub fn summary_of(office: Office, at: Int) -> List<Text> {
  desk = office.desks[at]
  clerk = desk.clerk
  title = "{right_id(at)}: D{at}, {desk.product_line} in {desk.market.country}"
  warning = clerk.loss?.warning else clerk.warning else return [title, "Exclusive."]

  last_day = on_day(warning.last_day)
  standing = if clerk.loss is some(loss) {
    "Not exclusive. The make-up period closed on {last_day}, {loss.left_to_make_up}.00 short."
  } else {
    "Exclusive, with {clerk.left_to_make_up(warning)}.00 left to make up by {last_day}."
  }

  through = on_day(clerk.period_ends[warning.period])
  [title, standing, "Notice was given on {on_day(warning.day)} for the period through {through}."]
}

// Returns the line for a market's next grant after an office's day, if any evening has one.
pub fn next_grant_of(office: Office, market: Market, evenings: [Office]) -> List<Text> {
  for later in evenings {
    for at, desk in later.desks {
      if at < office.desks.size or desk.market != market { continue }
      return [
        "But this territory is granted to D{at} from {on_day(later.day)}, under {right_id(at)}.",
      ]
    }
  }

  []
}

fn periods_of(clerk: Clerk) -> List<Text> {
  var lines: List<Text> = [
    "Through State Target Unsupplied Lowered to Carried in Shipped Returned Shortfall Surplus",
  ]
  var carried_in = 0
  for period, missing in clerk.missing() {
    page = clerk.pages[period]
    surplus = max(-missing, 0)
    lowered = max(page.target - page.unsupplied, 0)
    figures = figures_of([
      page.target,
      page.unsupplied,
      lowered,
      carried_in,
      page.shipped,
      page.returned,
      max(missing, 0),
      surplus,
    ])
    if clerk.period_ends.get(period) is some(end) {
      state = if end < clerk.day {
        "over"
      } else if period == clerk.current {
        "open"
      } else {
        "ahead"
      }

      lines.push("{on_day(end)} {state} {figures}")
    } else if period == clerk.current {
      lines.push("no target open {figures}")
    }

    carried_in = surplus
  }

  lines
}

// An order is listed as overdue just if it has lowered a target, and shows the day that it did.
fn unfilled_orders_of(clerk: Clerk) -> List<Text> {
  var lines: List<Text> = ["Unfilled order Due Reported short Overdue Awaited"]
  for id, order in clerk.orders {
    if order.open + order.short == 0 { continue }
    (overdue, awaited) = if order.relieved is none { (0, order.open) } else { (order.open, 0) }
    var due = "{on_day(order.due)}"
    if order.relieved_on is some(day) and day != order.due { due += " (missed {on_day(day)})" }
    lines.push("{id} {due} {figures_of([order.short, overdue, awaited])}")
  }

  if lines.size == 1 { [] } else { lines }
}

fn figures_of(amounts: [Int]) -> Text {
  amounts.map(amount => "{amount.with_commas()}.00").join(" ")
}
