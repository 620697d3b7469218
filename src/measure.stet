// Measures each period against its target, and carries surpluses forward.
import ./money { Money, Quota }

// What one shipment, or the unfilled part of one order, adds to one period.
pub data Credit { period: Size, shipped: Money = 0, returned: Money = 0, unsupplied: Money = 0 }

pub data Measure {
  target: Quota,
  carried_in: Money = 0,  // The surplus of the period before.
  shipped: Money = 0,
  returned: Money = 0,
  unsupplied: Money = 0,  // What's overdue and unshipped, and returns of defective or late goods.
}

// Returns the target less what the exporter failed to supply.
pub fn Measure.lowered_target(self) -> Money { max(@target - @unsupplied, 0) }

// This doesn't use the lowered target, which stops at 0. A distributor who ordered more than the
// target would then lose the surplus that it would have had if the exporter had supplied it.
fn Measure.balance(self) -> Money { @carried_in + @shipped - @returned + @unsupplied - @target }

pub fn Measure.surplus(self) -> Money {
  // No period is both over and short, and between them the two account for everything.
  claim result >= 0 and (result == 0 or @shortfall() == 0)
  claim result - @shortfall() == @carried_in + @shipped - @returned + @unsupplied - @target

  max(@balance(), 0)
}

pub fn Measure.shortfall(self) -> Money {
  // A period is short by just what its purchases leave of the lowered target.
  claim if @carried_in >= 0 and @shipped >= @returned {
    result == max(@lowered_target() - (@carried_in + @shipped - @returned), 0)
  }

  max(-@balance(), 0)
}

// Returns one measure for each target.
pub fn measure(targets: [Quota], credits: [Credit]) -> List<Measure> {
  require credits.all(credit => credit.period < targets.size)
  claim result.size == targets.size
  claim every period, measured in result {
    measured.target == targets[period] and is_tally_of(measured, period, credits)
  }

  // Each credit is counted once.
  claim result.sum(measured => measured.shipped) == credits.sum(credit => credit.shipped)

  // A surplus goes to the next period and nowhere else, and a shortfall goes nowhere.
  claim every period, measured in result { measured.carried_in == carried_into(period, result) }

  var measures = tally(targets, credits)
  carry_forward(edit measures)
  measures
}

fn tally(targets: [Quota], credits: [Credit]) -> List<Measure> {
  require credits.all(credit => credit.period < targets.size)
  claim result.size == targets.size
  claim every period, measured in result {
    measured.target == targets[period] and is_tally_of(measured, period, credits)
  }

  claim result.sum(measured => measured.shipped) == credits.sum(credit => credit.shipped)

  var measures = targets.map(target => Measure { target })
  for at, credit in credits {
    invariant every period, measured in measures {
      measured.target == targets[period] and is_tally_of(measured, period, credits[..at])
    }

    edit credited = measures[credit.period]
    credited.shipped += credit.shipped
    credited.returned += credit.returned
    credited.unsupplied += credit.unsupplied
  }

  measures
}

fn carry_forward(edit measures: List<Measure>) {
  claim measures.size == (old measures).size
  claim every period, measured in measures {
    measured == Measure { ..(old measures)[period], carried_in: carried_into(period, measures) }
  }

  claim measures.sum(each => each.shipped) == (old measures).sum(each => each.shipped)

  var surplus: Money = 0
  for period in 0..measures.size {
    invariant surplus == carried_into(period, measures)

    measures[period].carried_in = surplus
    surplus = measures[period].surplus()
  }
}

// Returns the missed period's shortfall, or what the periods are behind together if that's less.
pub fn left_to_make_up(periods: [Measure], missed: Size) -> Money {
  require missed < periods.size

  // This leaves out what's carried in, which is already in the period that bought it. It's in wide
  // cents, since the targets can add up to more than a Money holds.
  behind = periods.sum(each => {
    i128((each.target - (each.shipped - each.returned + each.unsupplied)).units)
  })

  Money.units(Int(min(max(behind, 0), i128(periods[missed].shortfall().units))))
}

pub spec fn carried_into(period: Int, measures: [Measure]) -> Money {
  before = measures.get(period - 1) else return 0
  max(before.carried_in + before.shipped - before.returned + before.unsupplied - before.target, 0)
}

pub spec fn is_tally_of(measured: Measure, period: Int, credits: [Credit]) -> Bool {
  shipped = credits.sum(credit => if credit.period == period { credit.shipped } else { 0 })
  unsupplied = credits.sum(credit => if credit.period == period { credit.unsupplied } else { 0 })
  counted = credits.sum(credit => credit.counted_in(period))
  measured.shipped == shipped
    and measured.unsupplied == unsupplied
    and measured.shipped - measured.returned + measured.unsupplied == counted
}

pub spec fn Credit.counted_in(self, period: Int) -> Money {
  if @period == period { @shipped - @returned + @unsupplied } else { 0 }
}
