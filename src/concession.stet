// What the exporter can agree with a distributor, to settle a target that it misses.
import time { Date }
import ./calendar { MakeUp }
import ./money { Amount, Money }

pub data Waiver { period_through: Date, amount: Amount }
pub data Deferral { period_through: Date, to_through: Date, amount: Amount }
pub data Extension { last_day: Date }

pub type Terms =
  | waiver(Waiver)
  | deferral(Deferral)
  | extension(Extension)
  | withdrawal(noticed: Date)  // The date of the notice that was dropped.

pub data Concession { date: Date, terms: Terms }

// What a concession adds to the target of the period that ends on a day.
pub spec fn Terms.change_to_target(self, through: Date) -> Money {
  match self {
    :waiver(waiver) if through == waiver.period_through => -waiver.amount
    :deferral(deferral) if through == deferral.period_through => -deferral.amount
    :deferral(deferral) if through == deferral.to_through => deferral.amount
    else => 0
  }
}

// Whether the latest make-up period abides by a concession.
pub spec fn Concession.is_honored_by(self, latest: MakeUp?) -> Bool {
  match @terms {
    :withdrawal(noticed) => latest is some(make_up)
      and (noticed < make_up.noticed or (noticed == make_up.noticed and make_up.is_withdrawn))
    :extension(extension) =>
      latest is some(make_up) and (extension.last_day <= make_up.last_day or make_up.is_withdrawn)
    :waiver(_) | :deferral(_) => true
  }
}
