// The terms that the claims on a right use.
part of right

// A claim can't call a method that edits, so the book's claims call these two.
internal fn Right.advanced_to(take self, day: Date) -> Right {
  var right = self
  right.advance_to(day)
  right
}

internal fn Right.with_entry(take self, event: Event) -> Right {
  var right = self
  right.record(event)
  right
}

pub spec fn Right.has_the_entries_of(self, other: Right) -> Bool {
  @grant == other.grant
    and @calendar == other.calendar
    and identical(@purchases, other.purchases)
    and @concessions == other.concessions
}

// What's left to make up as of a day: the smaller of the missed period's shortfall and what the
// distributor is behind overall, in the periods that were over at the notice.
spec fn Right.spec_left_to_make_up(self, make_up: MakeUp, day: Date) -> Money {
  behind = @behind(@calendar.period_on(make_up.noticed), day)
  max(min(-@balance(make_up.period, day), behind), 0)
}

// The first periods' targets, less all that counts toward them as of a day.
spec fn Right.behind(self, periods: Int, day: Date) -> Money {
  range_list(0, periods).sum(period => @target_of(period) - @counted(period, day))
}

// Whether less than the missed period's target counts toward it when a make-up period closes.
pub spec fn Right.misses_target_at_close(self, make_up: MakeUp) -> Bool {
  make_up.last_day.plus_days(1) is some(day_after)
    and @calendar.targets.get(make_up.period) is some(target)
    and @counted(make_up.period, day_after) < target.amount
}

// The same, for all the periods that were over at the notice, taken together.
pub spec fn Right.misses_total_at_close(self, make_up: MakeUp) -> Bool {
  over = range_list(0, @calendar.period_on(make_up.noticed))
  make_up.last_day.plus_days(1) is some(day_after)
    and over.sum(period => @counted(period, day_after)) < over.sum(period => @target_of(period))
}

// Whether an amount covers the missed period's shortfall. If it needs a surplus to help, it has to
// cover every period that was over at the notice, with just the surplus that none of them has used.
spec fn Right.is_enough_to_make_up(self, amount: Money, make_up: MakeUp, day: Date) -> Bool {
  over = @calendar.period_on(make_up.noticed)
  shortfalls = range_list(0, over).sum(period => max(-@balance(period, day), 0))
  unused = max(@balance(over - 1, day), 0)
  amount >= -@balance(make_up.period, day) or amount + unused >= shortfalls
}

spec fn Right.was_extended_to(self, day: Date) -> Bool {
  any concession in @concessions {
    concession.terms is :extension(extension) and extension.last_day == day
  }
}

spec fn Right.shipped_toward(self, period: Int) -> Money {
  @purchases.shipped_toward(@calendar, period)
}

spec fn Right.unsupplied_in(self, period: Int, day: Date) -> Money {
  @purchases.unsupplied_in(@calendar, period, day)
}

spec fn Right.counted(self, period: Int, day: Date) -> Money {
  @purchases.counted(@calendar, period, day)
}

spec fn Right.counts_the_same_as(self, other: Right, day: Date) -> Bool {
  every period: Int { @counted(period, day) == other.counted(period, day) }
}

// How far a period is over its target as of a day. It's negative for a period that's short.
spec fn Right.balance(self, period: Int, day: Date) -> Money {
  carried_in: Money = if period > 0 { max(@balance(period - 1, day), 0) } else { 0 }
  carried_in + @counted(period, day) - @target_of(period)
}

spec fn Right.target_of(self, period: Int) -> Money { @calendar.targets.get(period)?.amount else 0 }

spec fn Right.targets_and_waivers(self) -> Money {
  waived = @concessions.sum(concession => {
    if concession.terms is :waiver(waiver) { waiver.amount } else { 0 }
  })

  @calendar.targets.sum(target => target.amount) + waived
}

// Whether an event only says how well the exporter filled an order. For a shipment, `day` has to
// be after the due date, since until then the order wouldn't have counted without it.
spec fn Right.is_up_to_exporter(self, event: Event, day: Date) -> Bool {
  match event {
    :shortage(_) => true
    :goods_return(goods) => goods.reason is :defective
      or (@purchases.shipments.get(goods.shipment) is some(shipment) and shipment.is_late)
    :shipment(shipment) => @purchases.orders.get(shipment.order) is some(order)
      and order.deadline() <= @today
      and order.deadline() < day
    :reschedule(change) => @purchases.orders.get(change.order) is some(order)
      and (order.due < @today or order.missed is not none or order.short > 0)
    :grant(_) | :target(_) | :order(_) | :cancellation(_) | :notice(_) => false
    :waiver(_) | :deferral(_) | :extension(_) | :withdrawal => false
  }
}
