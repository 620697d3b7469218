// One right's orders and shipments. They are kept by date, and the calendar gives them a period
// only when they are measured.
import time { Date }
import ./calendar { Calendar }
import ./measure { Credit }
import ./money { Amount, Money }
import ./refusal { Refusal }

pub data Order {
  due: Date,
  amount: Amount,
  shipped: Money = 0,
  canceled: Money = 0,   // Withdrawn by the distributor's own choice or fault.
  short: Money = 0,      // What the exporter has said it can't fill, and hasn't shipped since.
  missed: Date? = none,  // The first due date that had passed by the time it was changed.
}

// Returns the due date that the order is measured by. A new one doesn't replace one that was
// missed, or goods that the exporter failed to supply would count against the distributor.
pub fn Order.deadline(self) -> Date { @missed else @due }

// Returns what the exporter still has to ship.
pub fn Order.unshipped(self) -> Money { @amount - @canceled - @shipped }

// Returns the part of the order that isn't shipped, canceled or reported short.
pub fn Order.open(self) -> Money { @unshipped() - @short }

// A late shipment counts on its order's deadline. It takes the place of the relief that the order
// earned there, so the same goods can't lower one period's target and then fill the next one's.
pub data Shipment {
  counts_on: Date,
  is_late: Bool,  // It was shipped after its order's deadline.
  amount: Amount,
  returned: Money = 0,
  defective: Money = 0,  // The part of `returned` that came back as defective.
}

// Returns the part of `returned` that was the exporter's fault, and so lowers the target.
pub fn Shipment.unsupplied(self) -> Money {
  if @is_late { @returned } else { @defective }
}

pub type ReturnReason = unwanted | defective

pub type Purchases {
  pub readonly orders: Map<Text, Order> = Map(),
  pub readonly shipments: Map<Text, Shipment> = Map(),
  total_ordered: Money = 0,  // No sum in a measure is larger, so none of them can overflow.
}
  claim every _, order in @orders {
    order.shipped >= 0
      and order.canceled >= 0
      and order.short >= 0
      and order.shipped + order.canceled + order.short <= order.amount
  }
  claim every _, shipment in @shipments {
    0 <= shipment.defective <= shipment.returned <= shipment.amount
  }

  claim @total_ordered == @orders.values().sum(each => each.amount)

  // Every shipment is taken off an order.
  claim @shipments.values().sum(each => each.amount) == @orders.values().sum(each => each.shipped)

  // Goods that were reported short stay so until they're shipped.
  claim every method {
    every id, was in old @orders {
      @orders.get(id) is some(now)
        and now.short >= min(was.short, now.amount - now.canceled - now.shipped)
        and now.shipped + now.short >= was.shipped + was.short
    }
  }

  // Once any of an order is reported short, nothing moves the date that it's measured by.
  claim every method {
    every id, was in old @orders {
      if was.short > 0 {
        @orders.get(id) is some(now) and now.deadline() == was.deadline()
      }
    }
  }

  // No order or shipment is dropped or changes its amount, and no shipment its date or lateness.
  claim every method {
    every id, was in old @orders { @orders.get(id) is some(now) and now.amount == was.amount }
  }
  claim every method {
    every id, was in old @shipments {
      @shipments.get(id) is some(now)
        and now.counts_on == was.counts_on
        and now.is_late == was.is_late
        and now.amount == was.amount
    }
  }

internal fn Purchases.new() -> Purchases { Purchases {} }

internal fn Purchases.order(edit self, today: Date, id: Str, due: Date, amount: Amount) {
  claim if fails { identical(self, old self) }
  claim succeeds == (not (old @orders).has(id) and today <= due and (old self).has_room_for(amount))

  if @orders.has(id) { fail Refusal.id_taken(id) }
  if due < today { fail Refusal.due_in_the_past }

  @total_ordered = @total_ordered.checked_add(amount) else fail Refusal.total_too_large
  @orders[id] = Order { due, amount }
}

internal fn Purchases.ship(edit self, today: Date, id: Str, order_id: Str, amount: Amount) {
  claim if fails { identical(self, old self) }
  claim if succeeds { @has_counted_shipment(today, order_id, amount, old self) }

  if @shipments.has(id) { fail Refusal.id_taken(id) }
  edit order = @orders.get(order_id) else fail Refusal.unknown_order(order_id)
  if amount > order.unshipped() { fail Refusal.more_than_is_left(order.unshipped()) }

  order.shipped += amount
  order.short = min(order.short, order.unshipped())  // Stock that comes in can fill a shortage.
  deadline = order.deadline()
  @shipments[id] = Shipment { counts_on: min(today, deadline), is_late: deadline < today, amount }
}

internal fn Purchases.report_shortage(edit self, order_id: Str, amount: Amount) {
  claim if fails { identical(self, old self) }

  edit order = @orders.get(order_id) else fail Refusal.unknown_order(order_id)
  if amount > order.open() { fail Refusal.more_than_is_left(order.open()) }

  order.short += amount
}

// A cancellation earns no relief. So it's refused for goods that are short or overdue, where a
// distributor who gave up waiting would be blamed for the exporter's failure.
internal fn Purchases.cancel(edit self, today: Date, order_id: Str, amount: Amount) {
  claim if fails { identical(self, old self) }
  claim if succeeds { @has_dropped_relief_of(order_id, amount, old self) }

  edit order = @orders.get(order_id) else fail Refusal.unknown_order(order_id)
  if order.deadline() < today { fail Refusal.order_is_overdue(order.deadline()) }
  if amount > order.open() { fail Refusal.more_than_is_left(order.open()) }

  order.canceled += amount
}

// An order with a shortage has to miss its date first, or a new one would move its relief.
internal fn Purchases.reschedule(edit self, today: Date, order_id: Str, due: Date) {
  claim if fails { identical(self, old self) } else { @has_moved_relief_of(order_id, old self) }

  edit order = @orders.get(order_id) else fail Refusal.unknown_order(order_id)
  if order.unshipped() == 0 { fail Refusal.nothing_left_to_ship(order_id) }
  if order.short > 0 and today <= order.deadline() {
    fail Refusal.order_has_shortage(order.short, order.deadline())
  }

  if due == order.due { fail Refusal.already_due_on(due) }
  if due < today { fail Refusal.new_due_in_the_past }

  if order.deadline() < today { order.missed = order.deadline() }
  order.due = due
}

internal fn Purchases.take_back(edit self, shipment_id: Str, amount: Amount, reason: ReturnReason) {
  claim if fails { identical(self, old self) }
  claim if succeeds { @has_counted_return(shipment_id, amount, reason, old self) }

  edit shipment = @shipments.get(shipment_id) else fail Refusal.unknown_shipment(shipment_id)
  kept = shipment.amount - shipment.returned
  if amount > kept { fail Refusal.more_than_is_left(kept) }

  shipment.returned += amount
  if reason is :defective { shipment.defective += amount }
}

// Returns all that counts toward a target so far. An order counts once its deadline has passed.
internal fn Purchases.credits(self, calendar: Calendar, today: Date) -> List<Credit> {
  claim result.sum(credit => credit.shipped) == @shipments.values().sum(each => each.amount)
  claim every period: Int {
    result.sum(credit => if credit.period == period { credit.shipped } else { 0 })
      == @shipped_toward(calendar, period)
  }

  claim every period: Int {
    result.sum(credit => if credit.period == period { credit.unsupplied } else { 0 })
      == @unsupplied_in(calendar, period, today)
  }

  claim every period: Int {
    result.sum(credit => credit.counted_in(period)) == @counted(calendar, period, today)
  }

  shipped = @shipments.values().map(shipment => {
    Credit {
      period: calendar.period_for(shipment.counts_on),
      shipped: shipment.amount,
      returned: shipment.returned,
      unsupplied: shipment.unsupplied(),
    }
  })

  unsupplied = @orders.values().map(order => {
    Credit {
      period: calendar.period_for(order.deadline()),
      unsupplied: if order.deadline() < today { order.unshipped() } else { 0 },
    }
  })

  prove every period: Int {
    unsupplied.sum(credit => credit.counted_in(period))
      == @orders.values().sum(order => order.counted(calendar, period, today))
  }

  prove every period: Int {
    unsupplied.sum(credit => if credit.period == period { credit.unsupplied } else { 0 })
      == @orders.values().sum(order => order.counted(calendar, period, today))
  }

  shipped + unsupplied
}

pub spec fn Purchases.has_room_for(self, amount: Money) -> Bool {
  @orders.values().sum(order => order.amount) + amount <= money.largest
}

pub spec fn Purchases.shipped_toward(self, calendar: Calendar, period: Int) -> Money {
  @shipments.values().sum(shipment => {
    if calendar.period_for(shipment.counts_on) == period { shipment.amount } else { 0 }
  })
}

// What lowers a period's target as of a day: returns of defective or late goods, and what's left of
// overdue orders.
pub spec fn Purchases.unsupplied_in(self, calendar: Calendar, period: Int, day: Date) -> Money {
  @shipments.values().sum(shipment => {
    if calendar.period_for(shipment.counts_on) == period { shipment.unsupplied() } else { 0 }
  }) + @orders.values().sum(order => order.counted(calendar, period, day))
}

// All that stands to the distributor's credit in a period as of a day, apart from a surplus.
pub spec fn Purchases.counted(self, calendar: Calendar, period: Int, day: Date) -> Money {
  @shipments.values().sum(shipment => shipment.counted(calendar, period))
    + @orders.values().sum(order => order.counted(calendar, period, day))
}

// Whether a part of an order, shipped today, now counts toward one period: today's, or its
// deadline's if it's late. However early it is, it no longer lowers a target as it did in `was`. So
// from the deadline on, shipping it changes nothing that's counted once the deadline has passed.
internal spec fn Purchases.has_counted_shipment(
  self,
  today: Date,
  order_id: Str,
  amount: Money,
  was: Purchases,
) -> Bool {
  was.orders.get(order_id) is some(order) and every calendar: Calendar, period: Int, day: Date {
    counts_toward = calendar.period_for(min(today, order.deadline()))
    gained: Money = if period == counts_toward { amount } else { 0 }
    relief = order.relief_for(amount, calendar, period, day)
    @shipped_toward(calendar, period) == was.shipped_toward(calendar, period) + gained
      and @unsupplied_in(calendar, period, day) == was.unsupplied_in(calendar, period, day) - relief
      and @counted(calendar, period, day) == was.counted(calendar, period, day) + gained - relief
      and if order.deadline() <= today and order.deadline() < day {
        @counted(calendar, period, day) == was.counted(calendar, period, day)
      }
  }
}

// Whether a part of an order has lost the relief that it would have earned in `was`, and no total
// has changed otherwise.
internal spec fn Purchases.has_dropped_relief_of(
  self,
  order_id: Str,
  amount: Money,
  was: Purchases,
) -> Bool {
  was.orders.get(order_id) is some(order) and every calendar: Calendar, period: Int, day: Date {
    lost = order.relief_for(amount, calendar, period, day)
    @unsupplied_in(calendar, period, day) == was.unsupplied_in(calendar, period, day) - lost
      and @counted(calendar, period, day) == was.counted(calendar, period, day) - lost
  }
}

// Whether a return since `was` has come off its shipment's period, and no other. Goods that were
// defective or late lower that period's target by as much.
internal spec fn Purchases.has_counted_return(
  self,
  shipment_id: Str,
  amount: Money,
  reason: ReturnReason,
  was: Purchases,
) -> Bool {
  was.shipments.get(shipment_id) is some(shipment)
    and every calendar: Calendar, period: Int, day: Date {
      lost: Money = if period == calendar.period_for(shipment.counts_on) { amount } else { 0 }
      relief: Money = if reason is :defective or shipment.is_late { lost } else { 0 }
      @unsupplied_in(calendar, period, day) == was.unsupplied_in(calendar, period, day) + relief
        and @counted(calendar, period, day) == was.counted(calendar, period, day) - lost + relief
    }
}

// Whether what's left of an order now earns its relief by its present deadline, in place of the one
// in `was`, and no total has changed otherwise.
pub spec fn Purchases.has_moved_relief_of(self, order_id: Str, was: Purchases) -> Bool {
  @orders.get(order_id) is some(now)
    and was.orders.get(order_id) is some(before)
    and every calendar: Calendar, period: Int, day: Date {
      left = before.amount - before.canceled - before.shipped
      gained =
        now.relief_for(left, calendar, period, day) - before.relief_for(left, calendar, period, day)
      @unsupplied_in(calendar, period, day) == was.unsupplied_in(calendar, period, day) + gained
        and @counted(calendar, period, day) == was.counted(calendar, period, day) + gained
    }
}

pub spec fn Shipment.counted(self, calendar: Calendar, period: Int) -> Money {
  if calendar.period_for(@counts_on) == period { @amount - @returned + @unsupplied() } else { 0 }
}

// How much a part of an order lowers a period's target as of a day, if it's never shipped.
pub spec fn Order.relief_for(
  self,
  part: Money,
  calendar: Calendar,
  period: Int,
  day: Date,
) -> Money {
  if @deadline() < day and period == calendar.period_for(@deadline()) { part } else { 0 }
}

// An order counts only by the relief for what's left of it, since its shipments count for the rest.
pub spec fn Order.counted(self, calendar: Calendar, period: Int, day: Date) -> Money {
  @relief_for(@amount - @canceled - @shipped, calendar, period, day)
}

// Two calendars that agree about the past give the same totals.
pub proof fn same_past_same_totals(purchases: Purchases, a: Calendar, b: Calendar, today: Date) {
  require every _, shipment in purchases.shipments { shipment.counts_on <= today }
  require a.has_kept_days_through(today, b)
  claim every period: Int {
    purchases.shipped_toward(a, period) == purchases.shipped_toward(b, period)
      and purchases.counted(a, period, today) == purchases.counted(b, period, today)
  }
}
