// Words a Book's answers for the sales team.
import printf
import unicode { Align }
import ./book { Appointment, Book }
import ./calendar { MakeUp }
import ./concession { Terms }
import ./journal { LaterGrant }
import ./measure { Measure }
import ./money { Money }
import ./right { Right }

// Returns each right's standing, the measure of its periods, its unfilled orders and its
// concessions.
pub fn rights(book: Book) -> Text {
  if book.rights.is_empty() { return "No rights had been granted by {book.today}.\n" }

  sections = book.rights.map((id, right) => {
    summary(id, right) + period_table(right) + unfilled_orders(right) + concessions(right)
  })

  sections.join("\n")
}

// Returns the answer, with the right that decides it. A yes ends with the territory's next grant.
pub fn appointment(book: Book, answer: Appointment, next_grant: LaterGrant?) -> Text {
  caution = next_grant.map(later_grant_line) else ""
  match answer {
    :blocked(id) => "No second distributor may be appointed.\n" + summary(id, book.rights[id])
    :allowed(id) =>
      "A second distributor may be appointed.\n" + summary(id, book.rights[id]) + caution
    :never_granted => "A distributor may be appointed. No right had been granted for that country "
      + "and product line by {book.today}, so check their spelling.\n"
      + caution
  }
}

fn later_grant_line(later: LaterGrant) -> Text {
  distributor = later.grant.distributor
  line("But this territory is granted to {distributor} from {later.date}, under {later.right}.")
}

fn summary(id: Str, right: Right) -> Text {
  grant = right.grant
  title = line("{id}: {grant.distributor}, {grant.product_line} in {grant.country}")
  title + match right.standing() {
    :exclusive => "Exclusive.\n"
    :making_up(make_up, still_to_buy) =>
      "Exclusive, with {figure(still_to_buy)} left to make up by {make_up.last_day}.\n"
        + notice_line(right, make_up)
    :ended(lapse) => "Not exclusive. The make-up period closed on {lapse.make_up.last_day}, "
      + "{figure(lapse.shortfall)} short.\n"
      + notice_line(right, lapse.make_up)
  }
}

fn notice_line(right: Right, make_up: MakeUp) -> Text {
  through = right.calendar.targets[make_up.period].through
  "Notice was given on {make_up.noticed} for the period through {through}.\n"
}

const period_headings: List<Text> = [
  "Through", "State", "Target", "Unsupplied", "Lowered to", "Carried in", "Shipped", "Returned",
  "Shortfall", "Surplus",
]

fn period_table(right: Right) -> Text {
  var rows: List<List<Text>> = [period_headings]
  current = right.calendar.period_on(right.today)
  for period, measured in right.measures() {
    through = right.calendar.targets.get(period)?.through
    state = if period < current { "over" } else if period == current { "open" } else { "ahead" }
    if through is some(last_day) {
      rows.push(period_row("{last_day}", state, measured))
    } else if period == current {
      rows.push(period_row("no target", state, measured))
    }
  }

  format_figures(rows)
}

fn period_row(through: Str, state: Str, measured: Measure) -> List<Text> {
  figures: List<Money> = [
    measured.target,
    measured.unsupplied,
    measured.lowered_target(),
    measured.carried_in,
    measured.shipped,
    measured.returned,
    measured.shortfall(),
    measured.surplus(),
  ]
  labels: List<Text> = [through, state]
  labels + figures.map(figure)
}

// An overdue order with no shortage lowers a target too, so the sales team has to be able to see
// it.
fn unfilled_orders(right: Right) -> Text {
  var rows: List<List<Text>> = [["Unfilled order", "Due", "Reported short", "Overdue", "Awaited"]]
  for id, order in right.purchases.orders {
    if order.unshipped() == 0 { continue }
    overdue: Money = if order.deadline() < right.today { order.open() } else { 0 }
    rows.push([
      id,
      if order.missed is some(missed) { "{order.due} (missed {missed})" } else { "{order.due}" },
      figure(order.short),
      figure(overdue),
      figure(order.open() - overdue),
    ])
  }

  if rows.size == 1 { "" } else { format_figures(rows) }
}

fn concessions(right: Right) -> Text {
  if right.concessions.is_empty() { return "" }

  "\n" + right.concessions.map(each => "  {each.date}: {describe(each.terms)}.\n").join("")
}

fn describe(terms: Terms) -> Text {
  match terms {
    :waiver(waiver) =>
      "{figure(waiver.amount)} waived for the period through {waiver.period_through}"
    :deferral(deferral) => "{figure(deferral.amount)} deferred from the period through "
      + "{deferral.period_through} to the one through {deferral.to_through}"
    :extension(extension) => "make-up period extended to {extension.last_day}"
    :withdrawal(noticed) => "notice of {noticed} withdrawn"
  }
}

// Returns a blank line and an indented table, which has two columns of labels and then figures.
fn format_figures(rows: [List<Text>]) -> Text {
  alignments =
    List.filled_by(rows[0].size, column => if column < 2 { Align.left } else { Align.right })
  "\n" + unicode.format_table(rows, alignments).lines().map(row => "  {row}\n").join("")
}

fn figure(money: Money) -> Text { money.text().with_commas() }

// Names come from the journal, and mustn't be able to add a line or drive the terminal.
fn line(text: Str) -> Text { printf.replace_control_chars(text) + "\n" }
