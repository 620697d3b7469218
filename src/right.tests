import ./helpers { date }
import ./purchases { ReturnReason }

// Has a target of 100 for each of 2025 and 2026, and 60 days to make up a shortfall.
fn new_right() -> Right {
  grant = Grant {
    distributor: "Hoa Sen",
    country: "VN",
    product_line: "skincare",
    make_up_days: 60,
  }

  var right = Right.new(date("2025-01-01"), grant)
  right.record(:target(Target { through: date("2025-12-31"), amount: 100 }))
  right.record(:target(Target { through: date("2026-12-31"), amount: 100 }))
  right
}

fn Right.on(edit self, day: Str) { @advance_to(date(day)) }

fn Right.order(edit self, id: Str, due: Str, amount: Amount) {
  @record(:order(NewOrder { id, due: date(due), amount }))
}

fn Right.ship(edit self, id: Str, order: Str, amount: Amount) {
  @record(:shipment(NewShipment { id, order, amount }))
}

fn Right.report_shortage(edit self, order: Str, amount: Amount) {
  @record(:shortage(OrderPart { order, amount }))
}

fn Right.cancel(edit self, order: Str, amount: Amount) {
  @record(:cancellation(OrderPart { order, amount }))
}

fn Right.take_back(edit self, shipment: Str, amount: Amount, reason: ReturnReason) {
  @record(:goods_return(Return { shipment, amount, reason }))
}

fn Right.notify(edit self, period_through: Str) {
  @record(:notice(Notice { period_through: date(period_through) }))
}

// Orders and ships today.
fn Right.buy(edit self, id: Str, amount: Amount) {
  @order(id, "{@today}", amount)
  @ship(id, id, amount)
}

// Is 30 short for 2025, and has from January 11 through March 11 to make it up.
fn warned_right() -> Right {
  var right = new_right()
  right.buy("first", 70)
  right.on("2026-01-10")
  right.notify("2025-12-31")
  right
}

fn Right.shipped(self) -> List<Money> { @measures().map(each => each.shipped) }
fn Right.unsupplied(self) -> List<Money> { @measures().map(each => each.unsupplied) }
fn Right.shortfalls(self) -> List<Money> { @measures().map(each => each.shortfall()) }

test "a shipment that's on time counts in the period that it's shipped in" {
  var right = new_right()
  right.order("A", "2026-01-10", 100)
  right.on("2025-12-31")
  right.ship("A1", "A", 30)
  right.on("2026-01-01")
  right.ship("A2", "A", 70)
  expect right.shipped() == [30, 70, 0]
}

test "goods that are shipped early don't also lower the target of the period they were due in" {
  var right = new_right()
  right.order("A", "2026-01-10", 100)
  right.on("2025-12-31")
  right.ship("A1", "A", 70)
  right.on("2026-01-11")
  expect right.shipped() == [70, 0, 0] and right.unsupplied() == [0, 30, 0]
  expect right.shortfalls() == [30, 70, 0]
}

test "an unfilled order lowers the target once its due date has passed" {
  var right = new_right()
  right.order("A", "2025-12-31", 100)
  right.ship("A1", "A", 60)
  right.on("2025-12-31")
  expect right.unsupplied() == [0, 0, 0]
  right.on("2026-01-01")
  expect right.measures()[0].lowered_target() == 60 and right.shortfalls() == [0, 100, 0]
}

test "a late shipment replaces its order's relief, and doesn't fill the next target too" {
  var right = new_right()
  right.order("A", "2025-12-20", 100)
  right.on("2026-02-01")
  right.ship("A1", "A", 75)
  expect right.shipped() == [75, 0, 0] and right.unsupplied() == [25, 0, 0]
  expect right.shortfalls() == [0, 100, 0]
}

test "a purchase made before the next target is agreed counts toward it" {
  var right = new_right()
  right.on("2027-01-05")
  right.order("A", "2027-02-01", 40)
  right.ship("A1", "A", 40)
  right.on("2027-03-01")
  right.record(:target(Target { through: date("2027-12-31"), amount: 150 }))
  expect right.shortfalls() == [100, 100, 110, 0]
}

test "orders and shipments that can't be true are refused" {
  var right = new_right()
  right.order("A", "2025-01-01", 100)
  right.ship("A1", "A", 60)
  expect right.order("A", "2025-02-01", 1) fails :id_taken("A")
  expect right.order("B", "2024-12-31", 1) fails :due_in_the_past
  expect right.order("B", "2025-02-01", 92_233_720_368_547_758) fails :total_too_large
  expect right.ship("A1", "A", 1) fails :id_taken("A1")
  expect right.ship("B1", "B", 1) fails :unknown_order("B")
  expect right.ship("A2", "A", 40.01) fails :more_than_is_left(40)
}

test "the largest orders that are accepted can be measured against the largest target" {
  var right = new_right()
  right.record(:target(Target { through: date("2027-12-31"), amount: money.largest }))
  right.buy("A", money.largest - 0.01)
  right.take_back("A", money.largest - 0.01, :defective)
  right.order("B", "2025-01-01", 0.01)
  expect right.order("C", "2025-01-01", 0.01) fails :total_too_large
  right.on("2028-01-01")
  expect right.unsupplied() == [money.largest, 0, 0, 0] and right.shortfalls() == [0, 0, 200, 0]
}

test "a shortage lowers the target, and a cancellation doesn't" {
  var right = new_right()
  right.order("A", "2025-06-30", 100)
  right.report_shortage("A", 30)
  right.cancel("A", 70)
  right.on("2026-01-01")
  expect right.measures()[0].lowered_target() == 70 and right.shortfalls()[0] == 70
}

test "a cancellation costs the period that its order was due in, and not the one it's made in" {
  var right = new_right()
  right.order("A", "2026-06-30", 100)
  right.cancel("A", 40)
  right.on("2026-07-01")
  expect right.unsupplied() == [0, 60, 0] and right.shortfalls() == [100, 40, 0]
}

test "a return of late goods comes off the period that they were due in, and lowers its target" {
  var right = new_right()
  right.order("A", "2025-12-20", 100)
  right.on("2026-02-01")
  right.ship("A1", "A", 100)
  right.take_back("A1", 30, :unwanted)
  expect right.measures().map(each => each.returned) == [30, 0, 0]
  expect right.unsupplied() == [30, 0, 0] and right.shortfalls() == [0, 100, 0]
}

test "goods that are short or overdue can't be canceled against the distributor" {
  var right = new_right()
  right.order("A", "2025-06-30", 100)
  right.report_shortage("A", 30)
  right.on("2025-06-30")
  expect right.cancel("A", 71) fails :more_than_is_left(70)
  right.cancel("A", 10)
  right.on("2025-07-01")
  expect right.cancel("A", 1) fails :order_is_overdue(_)
}

test "a shortage that's filled later stops lowering the target" {
  var right = new_right()
  right.order("A", "2025-06-30", 100)
  right.report_shortage("A", 40)
  right.ship("A1", "A", 60)
  expect right.report_shortage("A", 1) fails :more_than_is_left(0)
  right.on("2026-03-01")
  right.ship("A2", "A", 25)
  expect right.purchases.orders["A"].short == 15
  expect right.shipped() == [85, 0, 0] and right.unsupplied() == [15, 0, 0]
}

test "a return comes off its shipment's period, and off the surplus that was carried from it" {
  var right = new_right()
  right.order("A", "2025-06-30", 200)
  right.ship("A1", "A", 200)
  right.on("2026-05-01")
  right.take_back("A1", 120, :unwanted)
  expect right.shortfalls() == [20, 100, 0]
  expect right.take_back("A1", 81, :unwanted) fails :more_than_is_left(80)
  expect right.take_back("A", 1, :unwanted) fails :unknown_shipment("A")
}

test "defective goods count as unsupplied" {
  var right = new_right()
  right.order("A", "2025-06-30", 100)
  right.ship("A1", "A", 100)
  right.take_back("A1", 45, :defective)
  expect right.measures()[0].lowered_target() == 55 and right.shortfalls()[0] == 0
}

test "without a notice, no shortfall ends exclusivity" {
  var right = new_right()
  right.on("9999-12-31")
  expect right.standing() == :exclusive
  expect right.notify("2025-12-31") fails :make_up_past_the_calendar
}

test "exclusivity lasts through the make-up period's last day, and then ends for good" {
  var right = warned_right()
  right.on("2026-03-11")
  right.buy("A", 29.99)
  expect right.standing() is :making_up(_, 0.01) and right.is_exclusive()
  right.on("2026-03-12")
  expect right.standing() is :ended(lapse) and lapse.shortfall == 0.01
  right.buy("B", 1000)
  right.on("2027-01-01")
  expect not right.is_exclusive()
  expect right.notify("2025-12-31") fails :not_exclusive
}

test "a make-up shipment counts toward the missed period, and only its excess comes forward" {
  var right = warned_right()
  right.buy("on the day of the notice", 5)
  right.on("2026-01-11")
  right.buy("A", 50)
  right.on("2026-03-12")
  expect right.standing() == :exclusive
  expect right.shipped() == [125, 0, 0] and right.shortfalls() == [0, 75, 0]
}

test "a notice moves what was shipped or overdue earlier in the period that it's given in" {
  var right = new_right()
  right.on("2026-01-05")
  right.order("A", "2026-01-09", 50)
  right.ship("A1", "A", 20)
  right.on("2026-01-10")
  right.notify("2025-12-31")
  right.on("2026-02-01")
  right.ship("A2", "A", 5)
  expect right.shipped() == [25, 0, 0] and right.unsupplied() == [25, 0, 0]
}

test "a notice reaches back in a period with no target, and a later target moves nothing" {
  var right = new_right()
  right.on("2026-12-31")
  right.buy("A", 1)
  right.on("2027-01-01")
  right.buy("B", 2)
  right.on("2028-06-01")
  right.notify("2025-12-31")
  expect right.shipped() == [2, 1, 0]
  right.record(:target(Target { through: date("2028-06-01"), amount: 100 }))
  expect right.shipped() == [2, 1, 0, 0]
}

test "an unfilled make-up order saves the right, if it was due in time" {
  is_in_time = each(true, false)
  var right = warned_right()
  right.order("A", if is_in_time { "2026-03-11" } else { "2026-03-12" }, 30)
  right.on("2026-06-01")
  expect right.is_exclusive() == is_in_time
}

test "an order that's due in the make-up period makes it up if it's shipped on the notice's day" {
  is_shipped_early = each(true, false)
  var right = warned_right()
  right.order("A", "2026-02-01", 30)
  if is_shipped_early { right.ship("A1", "A", 30) }
  right.on("2026-03-12")
  expect right.is_exclusive()
}

test "late goods make up a shortfall if they were due on a day that the notice reaches back to" {
  var right = warned_right()
  right.order("A", "2026-01-10", 30)
  right.on("2026-02-01")
  right.ship("A1", "A", 30)
  right.on("2026-03-12")
  expect right.shipped() == [100, 0, 0] and right.is_exclusive()
}

test "goods make nothing up if they're due or shipped before the days that the notice covers" {
  is_shipped_early = each(true, false)
  var right = new_right()
  right.on("2026-12-31")
  right.order("A", if is_shipped_early { "2027-02-01" } else { "2026-12-31" }, 100)
  if is_shipped_early { right.ship("A1", "A", 100) }
  right.on("2027-01-10")
  right.notify("2025-12-31")
  right.on("2027-02-01")
  if not is_shipped_early { right.ship("A1", "A", 100) }
  right.on("2027-03-12")
  expect right.shipped() == [0, 100, 0] and not right.is_exclusive()
}

test "turning away goods that came a year late can't cost the right that their shortage had kept" {
  var right = new_right()
  right.order("A", "2025-03-01", 100)
  right.report_shortage("A", 100)
  right.on("2026-06-01")
  expect right.notify("2025-12-31") fails :no_shortfall
  right.ship("A1", "A", 100)
  right.take_back("A1", 100, :unwanted)
  expect right.notify("2025-12-31") fails :no_shortfall
  right.on("2026-08-01")
  expect right.standing() == :exclusive
}

test "a make-up period's excess fills an old shortfall first, so the current period can be lost" {
  var right = new_right()
  right.record(:target(Target { through: date("2027-12-31"), amount: 100 }))
  right.buy("first", 70)
  right.on("2027-01-10")
  right.notify("2025-12-31")
  right.on("2027-02-01")
  right.buy("the shortfall and all of this year's target", 130)
  right.on("2028-01-10")
  expect right.shortfalls() == [0, 0, 100, 0]
  right.notify("2027-12-31")
  right.on("2028-06-01")
  expect not right.is_exclusive()
}

test "a notice for an older period takes a target that the current one had already met" {
  var right = new_right()
  right.record(:target(Target { through: date("2027-12-31"), amount: 100 }))
  right.buy("first", 70)
  right.on("2027-02-01")
  right.buy("all of this year's target", 100)
  right.on("2027-06-01")
  expect right.shortfalls() == [30, 100, 0, 0]
  right.notify("2025-12-31")
  expect right.shortfalls() == [0, 30, 100, 0]
}

test "make-up goods that are sent back before the close don't count" {
  var right = warned_right()
  right.on("2026-02-01")
  right.buy("A", 30)
  right.on("2026-03-11")
  right.take_back("A", 30, :unwanted)
  right.on("2026-03-12")
  expect not right.is_exclusive()
}

test "a shortfall that reopens after the close needs a new notice" {
  var right = warned_right()
  right.on("2026-02-01")
  right.buy("A", 30)
  right.on("2026-03-12")
  right.take_back("A", 30, :unwanted)
  right.on("2026-09-01")
  expect right.standing() == :exclusive
  right.notify("2025-12-31")
  expect right.standing() is :making_up(_, 30)
}

test "a notice needs a period that's over and short, and no other make-up period" {
  var right = new_right()
  right.on("2025-12-31")
  expect right.notify("2025-12-31") fails :period_not_over
  right.order("A", "2025-12-31", 100)
  right.on("2027-01-01")
  expect right.notify("2025-12-30") fails :unknown_period(_)
  expect right.notify("2025-12-31") fails :no_shortfall
  right.notify("2026-12-31")
  right.on("2027-03-02")
  expect right.notify("2026-12-31") fails :make_up_is_running(_)
}

test "a deferral can raise a target to the largest amount, and no further" {
  var right = new_right()
  to_through = date("2027-12-31")
  right.record(:target(Target { through: to_through, amount: money.largest - 1 }))
  deferral = Deferral { period_through: date("2025-12-31"), to_through, amount: 1 }
  right.record(:deferral(deferral))
  expect right.record(:deferral(Deferral { ..deferral, amount: 0.01 })) fails :target_too_large
  expect right.shortfalls() == [99, 100, money.largest, 0]
}

test "an extension can be repeated, up to the calendar's last day" {
  var right = warned_right()
  right.record(:extension(Extension { last_day: date("2026-03-12") }))
  right.on("2026-03-12")
  right.record(:extension(Extension { last_day: date("9999-12-31") }))
  right.on("9999-12-31")
  right.buy("A", 1)
  expect right.standing() is :making_up(_, 29)
}

test "a make-up period closes though the targets add up to more than the largest amount" {
  var right = new_right()
  right.record(:target(Target { through: date("2027-12-31"), amount: money.largest }))
  right.record(:target(Target { through: date("2028-12-31"), amount: money.largest }))
  right.on("2026-06-01")
  right.buy("A", each(0.01, money.largest))
  right.on("2029-01-10")
  right.notify("2025-12-31")
  expect right.standing() is :making_up(_, 100)
  right.on("2029-06-01")
  expect right.standing() is :ended(lapse) and lapse.shortfall == 100
}
