// What the exporter can agree with a distributor, to settle a target that it misses.
import time { Date }
import ./money { Amount }

pub data Waiver { period_through: Date, amount: Amount }
pub data Deferral { period_through: Date, to_through: Date, amount: Amount }
pub data Extension { last_day: Date }

pub type Terms =
  | waiver(Waiver)
  | deferral(Deferral)
  | extension(Extension)
  | withdrawal(noticed: Date)  // The date of the notice that was dropped.

pub data Concession { date: Date, terms: Terms }
