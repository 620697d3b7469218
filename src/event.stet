// What the sales team can enter about a right. These are also the journal's types and fields.
import json { Json }
import time { Date }
import ./calendar { Days, Target }
import ./concession { Deferral, Extension, Waiver }
import ./money { Amount }
import ./purchases { ReturnReason }
import ./territory { Country, Name, ProductLine }

pub type Event =
  | grant(Grant)
  | target(Target)
  | order(NewOrder)
  | shipment(NewShipment)
  | shortage(OrderPart)
  | cancellation(OrderPart)
  | reschedule(Reschedule)
  | goods_return(Return)
  | notice(Notice)
  | waiver(Waiver)
  | deferral(Deferral)
  | extension(Extension)
  | withdrawal

pub Event is Json {
  tag = :member("type")
  goods_return as "return"
}

pub data Grant {
  distributor: Name,
  country: Country,
  product_line: ProductLine,
  make_up_days: Days,
}

// `due` is the last day on which the exporter can ship the order without being late.
pub data NewOrder { id: Text, due: Date, amount: Amount }
pub data NewShipment { id: Text, order: Text, amount: Amount }
pub data OrderPart { order: Text, amount: Amount }
pub data Reschedule { order: Text, due: Date }
pub data Return { shipment: Text, amount: Amount, reason: ReturnReason }
pub data Notice { period_through: Date }

internal spec fn Event.is_concession(self) -> Bool {
  self is :waiver(_) | :deferral(_) | :extension(_) | :withdrawal
}
