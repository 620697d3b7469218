// Writes a journal's lines. They're for the right R, unless another is named.
import ../money { Money }

fn entry(day: Str, rest: Str, right: Str = "R") -> Text {
  "\{'date':'{day}','right':'{right}','type':{rest}}\n".replace("'", `"`)
}

pub fn date_of(line: Str) -> Str { line.trim_prefix(`{"date":"`).cut('"').0 }

pub fn grant(day: Str, right: Str, distributor: Str, country: Str) -> Text {
  territory = "'country':'{country}','product_line':'sun'"
  entry(day, "'grant','distributor':'{distributor}',{territory},'make_up_days':30", right)
}

pub fn target(day: Str, year: Int, amount: Money, right: Str = "R") -> Text {
  entry(day, "'target','through':'{year}-12-31','amount':{amount}", right)
}

pub fn order(day: Str, id: Str, due: Str, amount: Money) -> Text {
  entry(day, "'order','id':'{id}','due':'{due}','amount':{amount}")
}

pub fn shipment(day: Str, id: Str, order_id: Str, amount: Money) -> Text {
  entry(day, "'shipment','id':'{id}','order':'{order_id}','amount':{amount}")
}

pub fn shortage(day: Str, order_id: Str, amount: Money) -> Text {
  entry(day, "'shortage','order':'{order_id}','amount':{amount}")
}

pub fn cancellation(day: Str, order_id: Str, amount: Money) -> Text {
  entry(day, "'cancellation','order':'{order_id}','amount':{amount}")
}

pub fn reschedule(day: Str, order_id: Str, due: Str) -> Text {
  entry(day, "'reschedule','order':'{order_id}','due':'{due}'")
}

pub fn goods_return(day: Str, shipment_id: Str, amount: Money, reason: Str) -> Text {
  entry(day, "'return','shipment':'{shipment_id}','amount':{amount},'reason':'{reason}'")
}

// An order that's placed, due and shipped on one day.
pub fn purchase(day: Str, amount: Money) -> Text {
  order(day, day, day, amount) + shipment(day, day, day, amount)
}

pub fn notice(day: Str, year: Int, right: Str = "R") -> Text {
  entry(day, "'notice','period_through':'{year}-12-31'", right)
}

pub fn waiver(day: Str, year: Int, amount: Money) -> Text {
  entry(day, "'waiver','period_through':'{year}-12-31','amount':{amount}")
}

pub fn deferral(day: Str, year: Int, to: Int, amount: Money) -> Text {
  entry(
    day,
    "'deferral','period_through':'{year}-12-31','to_through':'{to}-12-31','amount':{amount}",
  )
}

pub fn extension(day: Str, last_day: Str) -> Text {
  entry(day, "'extension','last_day':'{last_day}'")
}

pub fn withdrawal(day: Str) -> Text { entry(day, "'withdrawal'") }

// Six lines, with 30 make-up days, targets of 100 for 2025 to 2027, and 80 bought in 2025.
pub fn short_by_20() -> Text {
  targets = [2025, 2026, 2027].map(year => target("2025-01-01", year, 100)).join("")
  grant("2025-01-01", "R", "Siam Glow", "TH") + targets + purchase("2025-04-01", 80)
}

// The notice for that shortfall. Its make-up period's last day is 2026-02-09.
pub fn the_notice() -> Text { notice("2026-01-10", 2025) }

// An order that would meet 2025's target.
pub fn the_order() -> Text { order("2025-11-01", "A", due: "2025-12-15", amount: 20) }
