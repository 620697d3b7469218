// Writes the journal of one right, R, which has skincare in VN.
import ./money { Money }

fn entry(day: Str, rest: Str) -> Text {
  "\{'date':'{day}','right':'R','type':{rest}}\n".replace("'", `"`)
}

pub fn grant(day: Str) -> Text {
  entry(day, "'grant','distributor':'D','country':'VN','product_line':'skincare','make_up_days':30")
}

fn target(through: Str) -> Text {
  entry("2025-01-01", "'target','through':'{through}','amount':100")
}

pub fn order(day: Str, id: Str, due: Str, amount: Money) -> Text {
  entry(day, "'order','id':'{id}','due':'{due}','amount':{amount}")
}

pub fn shipment(day: Str, id: Str, order_id: Str, amount: Money) -> Text {
  entry(day, "'shipment','id':'{id}','order':'{order_id}','amount':{amount}")
}

pub fn shortage(day: Str, order_id: Str, amount: Int) -> Text {
  entry(day, "'shortage','order':'{order_id}','amount':{amount}")
}

pub fn cancellation(day: Str, order_id: Str, amount: Int) -> Text {
  entry(day, "'cancellation','order':'{order_id}','amount':{amount}")
}

pub fn reschedule(day: Str, order_id: Str, due: Str) -> Text {
  entry(day, "'reschedule','order':'{order_id}','due':'{due}'")
}

pub fn goods_return(day: Str, shipment_id: Str, amount: Int, reason: Str) -> Text {
  entry(day, "'return','shipment':'{shipment_id}','amount':{amount},'reason':'{reason}'")
}

// An order that's placed, due and shipped on one day.
pub fn purchase(day: Str, amount: Money) -> Text {
  order(day, day, day, amount) + shipment(day, day, day, amount)
}

pub fn notice(day: Str, year: Int) -> Text {
  entry(day, "'notice','period_through':'{year}-12-31'")
}

pub fn waiver(day: Str, year: Int, amount: Money) -> Text {
  entry(day, "'waiver','period_through':'{year}-12-31','amount':{amount}")
}

pub fn deferral(day: Str, year: Int, to: Int, amount: Money) -> Text {
  entry(
    day,
    "'deferral','period_through':'{year}-12-31','to_through':'{to}-12-31','amount':{amount}",
  )
}

pub fn extension(day: Str, last_day: Str) -> Text {
  entry(day, "'extension','last_day':'{last_day}'")
}

pub fn withdrawal(day: Str) -> Text { entry(day, "'withdrawal'") }

// Six lines, with 30 make-up days, targets of 100 for 2025 to 2027, and 80 bought in 2025.
pub fn short_by_20() -> Text {
  targets = ["2025-12-31", "2026-12-31", "2027-12-31"].map(target).join("")
  grant("2025-01-01") + targets + purchase("2025-04-01", 80)
}
