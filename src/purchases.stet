// One right's orders and shipments. They are kept by date, and the calendar gives them a period
// only when they are measured.
import time { Date }
import ./calendar { Calendar }
import ./measure { Credit }
import ./money { Amount, Money }
import ./refusal { Refusal }

pub data Order { due: Date, amount: Amount, shipped: Money = 0 }

// Returns what the exporter still has to ship.
pub fn Order.unshipped(self) -> Money { @amount - @shipped }

// A late shipment counts on its order's due date. It takes the place of the relief that the order
// earned there, so the same goods can't lower one period's target and then fill the next one's.
pub data Shipment { counts_on: Date, amount: Amount }

pub type Purchases {
  pub readonly orders: Map<Text, Order> = Map(),
  pub readonly shipments: Map<Text, Shipment> = Map(),
  total_ordered: Money = 0,  // No sum in a measure is larger, so none of them can overflow.
}
  claim every _, order in @orders { 0 <= order.shipped <= order.amount }

pub fn Purchases.new() -> Purchases { Purchases {} }

pub fn Purchases.order(edit self, today: Date, id: Str, due: Date, amount: Amount) {
  claim if fails { identical(self, old self) }

  if @orders.has(id) { fail Refusal.id_taken(id) }
  if due < today { fail Refusal.due_in_the_past }

  @total_ordered = @total_ordered.checked_add(amount) else fail Refusal.total_too_large
  @orders[id] = Order { due, amount }
}

pub fn Purchases.ship(edit self, today: Date, id: Str, order_id: Str, amount: Amount) {
  claim if fails { identical(self, old self) }

  if @shipments.has(id) { fail Refusal.id_taken(id) }
  edit order = @orders.get(order_id) else fail Refusal.unknown_order(order_id)
  if amount > order.unshipped() { fail Refusal.more_than_is_left(order.unshipped()) }

  order.shipped += amount
  @shipments[id] = Shipment { counts_on: min(today, order.due), amount }
}

// Returns all that counts toward a target so far. An order counts once its due date has passed.
pub fn Purchases.credits(self, calendar: Calendar, today: Date) -> List<Credit> {
  shipped = @shipments.values().map(shipment => {
    Credit { period: calendar.period_on(shipment.counts_on), shipped: shipment.amount }
  })

  unsupplied = @orders.values().filter(order => order.due < today).map(order => {
    Credit { period: calendar.period_on(order.due), unsupplied: order.unshipped() }
  })

  shipped + unsupplied
}
