// What the exporter can agree with a distributor, to settle a target that it misses.
import time { Date }
import ./money { Amount, Money }

pub data Waiver { period_through: Date, amount: Amount }
pub data Deferral { period_through: Date, to_through: Date, amount: Amount }
pub data Extension { last_day: Date }

pub type Terms =
  | waiver(Waiver)
  | deferral(Deferral)
  | extension(Extension)
  | withdrawal(noticed: Date)  // The date of the notice that was dropped.

pub data Concession { date: Date, terms: Terms }

// What a concession adds to the target of the period that ends on a day.
pub spec fn Terms.change_to_target(self, through: Date) -> Money {
  match self {
    :waiver(waiver) if through == waiver.period_through => -waiver.amount
    :deferral(deferral) if through == deferral.period_through => -deferral.amount
    :deferral(deferral) if through == deferral.to_through => deferral.amount
    else => 0
  }
}
