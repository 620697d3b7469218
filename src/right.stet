// One distributor's exclusive right, and all that has been entered about it.
import time { Date }
import ./calendar { Calendar, Target }
import ./measure { Measure }
import ./money { Amount }
import ./purchases { Purchases, ReturnReason }

pub type Event =
  | target(Target)
  | order(NewOrder)
  | shipment(NewShipment)
  | shortage(OrderPart)
  | cancellation(OrderPart)
  | goods_return(Return)

// `due` is the last day on which the exporter can ship the order without being late.
pub data NewOrder { id: Text, due: Date, amount: Amount }
pub data NewShipment { id: Text, order: Text, amount: Amount }
pub data OrderPart { order: Text, amount: Amount }
pub data Return { shipment: Text, amount: Amount, reason: ReturnReason }

pub type Right {
  pub readonly today: Date,
  pub readonly calendar: Calendar = Calendar.new(),
  pub readonly purchases: Purchases = Purchases.new(),
}

pub fn Right.new(today: Date) -> Right { Right { today } }

pub fn Right.advance_to(edit self, day: Date) {
  require @today <= day

  @today = day
}

// Records something that happened today, or fails with a Refusal.
pub fn Right.record(edit self, event: Event) {
  claim if fails { identical(self, old self) }

  match event {
    :target(target) => @calendar.add_target(@today, target)
    :order(order) => @purchases.order(@today, order.id, order.due, order.amount)
    :shipment(shipment) => @purchases.ship(@today, shipment.id, shipment.order, shipment.amount)
    :shortage(part) => @purchases.report_shortage(part.order, part.amount)
    :cancellation(part) => @purchases.cancel(@today, part.order, part.amount)
    :goods_return(goods) => @purchases.take_back(goods.shipment, goods.amount, goods.reason)
  }
}

// Returns a measure for each target, and then one for the time after the last target.
pub fn Right.measures(self) -> List<Measure> {
  // The periods' shipments add up to what was shipped: none is left out or counted twice.
  claim result.sum(measured => measured.shipped)
    == @purchases.shipments.values().sum(shipment => shipment.amount)

  measure.measure(@calendar.quotas(), @purchases.credits(@calendar, @today))
}
