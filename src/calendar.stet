// Says which period each day's purchases count toward.
import time { Date }
import ./money { Quota }
import ./refusal { Refusal }

pub data Target { through: Date, amount: Quota }

// Periods are numbered from 0, and each begins the day after the one before it. One more follows
// the last target, so that a purchase has a period even while the next target is being negotiated.
pub type Calendar { pub readonly targets: List<Target> = [] }
  claim every later in 0..@targets.size {
    every earlier in 0..later { @targets[earlier].through < @targets[later].through }
  }

pub fn Calendar.new() -> Calendar { Calendar {} }

pub fn Calendar.add_target(edit self, today: Date, target: Target) {
  claim if fails { self == old self } else { @targets == old @targets + [target] }

  // What has been counted stays in its period.
  claim every day: Date {
    if day <= today { @period_on(day) == (old self).period_on(day) }
  }

  if target.through < today { fail Refusal.target_in_the_past }
  if @targets.last() is some(last) and target.through <= last.through {
    fail Refusal.target_overlaps(last.through)
  }

  @targets.push(target)
}

// Returns each period's target, which is 0 for the one that follows the last target.
pub fn Calendar.quotas(self) -> List<Quota> {
  var quotas: List<Quota> = @targets.map(target => target.amount)
  quotas.push(0)
  quotas
}

// Returns the period that a day falls in.
pub fn Calendar.period_on(self, day: Date) -> Size {
  claim result <= @targets.size
  claim every period, target in @targets { (period < result) == (target.through < day) }

  @targets.find_where(target => day <= target.through) else @targets.size
}
