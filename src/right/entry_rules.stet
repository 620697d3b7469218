// What `Right.record` promises for each kind of entry. In each section, `accepts_…` says when the
// entry can be true, and `has_recorded_…` says how the right then differs from what it `was`. The
// rules that span the kinds, such as what only one of them may change, are on `Right.record`.
part of right

// Whether an event can be true today.
pub spec fn Right.accepts(self, event: Event) -> Bool {
  match event {
    :grant(_) => false
    :target(target) => @accepts_target(target)
    :order(order) => @accepts_order(order)
    :shipment(shipment) => @accepts_shipment(shipment)
    :shortage(part) => @accepts_shortage(part)
    :cancellation(part) => @accepts_cancellation(part)
    :reschedule(change) => @accepts_reschedule(change)
    :goods_return(goods) => @accepts_return(goods)
    :notice(notice) => @accepts_notice(notice)
    :waiver(waiver) => @accepts_waiver(waiver)
    :deferral(deferral) => @accepts_deferral(deferral)
    :extension(extension) => @accepts_extension(extension)
    :withdrawal => @accepts_withdrawal()
  }
}

// --- Targets

spec fn Right.accepts_target(self, target: Target) -> Bool {
  @today <= target.through
    and every earlier in @calendar.targets { earlier.through < target.through }
}

spec fn Right.has_recorded_target(self, target: Target, was: Right) -> Bool {
  @calendar.targets == was.calendar.targets + [target] and @counts_the_same_as(was, @today)
}

// --- Orders

spec fn Right.accepts_order(self, order: NewOrder) -> Bool {
  not @purchases.orders.has(order.id)
    and @today <= order.due
    and @purchases.has_room_for(order.amount)
}

// An order counts in full once it has been due, though nothing is shipped. It counts by lowering
// the target. This spells out what `relief_for` has to give, since the other rules rely on that.
spec fn Right.has_recorded_order(self, order: NewOrder, was: Right) -> Bool {
  placed = Order { due: order.due, amount: order.amount }
  @purchases.orders.get(order.id) == placed and every period: Int, day: Date {
    has_been_due = order.due < day and period == @calendar.period_for(order.due)
    relief: Money = if has_been_due { order.amount } else { 0 }
    @counted(period, day) == was.counted(period, day) + relief
      and @unsupplied_in(period, day) == was.unsupplied_in(period, day) + relief
      and placed.relief_for(order.amount, @calendar, period, day) == relief
  }
}

// --- Shipments

spec fn Right.accepts_shipment(self, shipment: NewShipment) -> Bool {
  not @purchases.shipments.has(shipment.id)
    and @purchases.orders.get(shipment.order) is some(order)
    and order.shipped + order.canceled + shipment.amount <= order.amount
}

// A shipment adds to one period: today's, or its deadline's if it's late. However early it is, the
// same goods don't also lower the target of the period that they were due in.
spec fn Right.has_recorded_shipment(self, shipment: NewShipment, was: Right) -> Bool {
  order = was.purchases.orders.get(shipment.order) else return false
  counts_on = min(@today, order.deadline())
  sent = Shipment { counts_on, is_late: @today > order.deadline(), amount: shipment.amount }
  @purchases.shipments.get(shipment.id) == sent
    and @purchases.has_counted_shipment(@today, shipment.order, shipment.amount, was.purchases)
    and @makes_up_as_much_as(was, order.deadline())
}

// An order that's due in a make-up period counts for as much at the close if it's shipped on a day
// that the notice covers as if it never is. That holds in any calendar, so the notice may come
// later.
spec fn Right.makes_up_as_much_as(self, was: Right, due: Date) -> Bool {
  every later: Calendar, period: Int, day: Date {
    every make_up in later.make_ups {
      if make_up.noticed < due <= make_up.last_day < day and later.covers(make_up, @today) {
        @purchases.counted(later, period, day) == was.purchases.counted(later, period, day)
      }
    }
  }
}

// --- Shortages

spec fn Right.accepts_shortage(self, part: OrderPart) -> Bool {
  @purchases.orders.get(part.order) is some(order)
    and order.shipped + order.canceled + order.short + part.amount <= order.amount
}

// A shortage changes nothing that's counted, like every entry that `is_up_to_exporter`.
spec fn Right.has_recorded_shortage(self, part: OrderPart, was: Right) -> Bool {
  @purchases.orders.get(part.order) is some(now)
    and was.purchases.orders.get(part.order) is some(before)
    and now.short == before.short + part.amount
}

// --- Cancellations

// The distributor can't be made to cancel what is short or overdue.
spec fn Right.accepts_cancellation(self, part: OrderPart) -> Bool {
  @purchases.orders.get(part.order) is some(order)
    and @today <= order.deadline()
    and order.shipped + order.canceled + order.short + part.amount <= order.amount
}

// A cancellation costs just the relief that its goods would have earned where they were due.
spec fn Right.has_recorded_cancellation(self, part: OrderPart, was: Right) -> Bool {
  @purchases.orders.get(part.order) is some(now)
    and was.purchases.orders.get(part.order) is some(before)
    and now.canceled == before.canceled + part.amount
    and @purchases.has_dropped_relief_of(part.order, part.amount, was.purchases)
}

// --- Reschedules

spec fn Right.accepts_reschedule(self, change: Reschedule) -> Bool {
  @purchases.orders.get(change.order) is some(order)
    and order.shipped + order.canceled < order.amount
    and (order.short == 0 or order.due < @today or order.missed is not none)
    and change.due != order.due
    and @today <= change.due
}

// A new due date changes no shipment, and no figure through today. It moves just the relief that
// what's left of the order would earn, and doesn't replace a deadline that was missed.
spec fn Right.has_recorded_reschedule(self, change: Reschedule, was: Right) -> Bool {
  has_the_same_past = every period: Int, day: Date {
    if day <= @today {
      @unsupplied_in(period, day) == was.unsupplied_in(period, day)
        and @counted(period, day) == was.counted(period, day)
    }
  }

  @purchases.orders.get(change.order) is some(now)
    and was.purchases.orders.get(change.order) is some(before)
    and now == Order { ..before, due: change.due, missed: now.missed }
    and identical(@purchases.shipments, was.purchases.shipments)
    and has_the_same_past
    and @purchases.has_moved_relief_of(change.order, was.purchases)
    and now.deadline() == if before.deadline() < @today { before.deadline() } else { change.due }
}

// --- Returns

spec fn Right.accepts_return(self, goods: Return) -> Bool {
  @purchases.shipments.get(goods.shipment) is some(shipment)
    and shipment.returned + goods.amount <= shipment.amount
}

// A return changes only its shipment's period. It costs the distributor its amount, but goods that
// were defective or late lower the target by as much.
spec fn Right.has_recorded_return(self, goods: Return, was: Right) -> Bool {
  @purchases.shipments.get(goods.shipment) is some(now)
    and was.purchases.shipments.get(goods.shipment) is some(before)
    and now.returned == before.returned + goods.amount
    and @purchases.has_counted_return(goods.shipment, goods.amount, goods.reason, was.purchases)
}

// --- Notices

spec fn Right.accepts_notice(self, notice: Notice) -> Bool {
  is_short = any period, target in @calendar.targets {
    target.through == notice.period_through and @balance(period, @today) < 0
  }

  is_short
    and notice.period_through < @today
    and @lapse is none
    and @today.plus_days(@grant.make_up_days) is not none
    and every make_up in @calendar.make_ups { make_up.last_day < @today }
}

// A notice starts a make-up period, of the promised length, for a period that's short. It moves
// just the days that it covers.
spec fn Right.has_recorded_notice(self, notice: Notice, was: Right) -> Bool {
  @calendar.targets == was.calendar.targets
    and @calendar.make_ups.last() is some(make_up)
    and @calendar.make_ups == was.calendar.make_ups + [make_up]
    and make_up.noticed == @today
    and was.is_last_day_promised(make_up.last_day)
    and not make_up.is_withdrawn
    and @calendar.targets.get(make_up.period)?.through == notice.period_through
    and was.balance(make_up.period, @today) < 0
    and @calendar.has_moved_days_for(make_up, was.calendar)
    and @has_spared_the_past_of(was)
}

// Whether a day is the latest of those that the grant and the extensions give a notice of today.
spec fn Right.is_last_day_promised(self, day: Date) -> Bool {
  @today.plus_days(@grant.make_up_days) is some(granted)
    and (day == granted or (granted < day and @was_extended_to(day)))
    and every concession in @concessions {
      if concession.terms is :extension(extension) { extension.last_day <= day }
    }
}

// A notice never adds to the shortfall of a period that's over, then or as of any other day.
spec fn Right.has_spared_the_past_of(self, was: Right) -> Bool {
  every period: Int, day: Date {
    if period < was.calendar.period_on(was.today) {
      was.balance(period, day) <= @balance(period, day)
    }
  }
}

// --- Concessions

spec fn Right.accepts_waiver(self, waiver: Waiver) -> Bool {
  @lapse is none and @is_short_by(waiver.period_through, waiver.amount)
}

spec fn Right.accepts_deferral(self, deferral: Deferral) -> Bool {
  @lapse is none
    and @is_short_by(deferral.period_through, deferral.amount)
    and deferral.period_through < deferral.to_through
    and @today <= deferral.to_through
    and any target in @calendar.targets {
      target.through == deferral.to_through and target.amount + deferral.amount <= money.largest
    }
}

spec fn Right.is_short_by(self, through: Date, amount: Money) -> Bool {
  any period, target in @calendar.targets {
    target.through == through and @balance(period, @today) + amount <= 0
  }
}

spec fn Right.accepts_extension(self, extension: Extension) -> Bool {
  @lapse is none and any make_up in @calendar.make_ups {
    not make_up.is_withdrawn and @today <= make_up.last_day < extension.last_day
  }
}

spec fn Right.accepts_withdrawal(self) -> Bool {
  @lapse is none and any make_up in @calendar.make_ups {
    not make_up.is_withdrawn and @today <= make_up.last_day
  }
}

spec fn Right.has_recorded_concession(self, event: Event, was: Right) -> Bool {
  match event {
    :waiver(waiver) => @has_conceded(:waiver(waiver), was)
    :deferral(deferral) => @has_conceded(:deferral(deferral), was)
    :extension(extension) => @has_conceded(:extension(extension), was)
    :withdrawal => @has_recorded_withdrawal(was)
    else => false
  }
}

spec fn Right.has_recorded_withdrawal(self, was: Right) -> Bool {
  was.calendar.make_ups.last() is some(make_up) and @has_conceded(:withdrawal(make_up.noticed), was)
}

// A concession is listed, and changes the targets or the last day by just its terms.
spec fn Right.has_conceded(self, terms: Terms, was: Right) -> Bool {
  targets_follow_terms = every period, before in was.calendar.targets {
    @calendar.targets.get(period) is some(now)
      and now.through == before.through
      and now.amount == before.amount + terms.change_to_target(before.through)
  }

  make_ups_follow_terms = match terms {
    :waiver(_) | :deferral(_) => @calendar.make_ups == was.calendar.make_ups
    :extension(extension) =>
      @calendar.has_moved_last_day(extension.last_day, is_withdrawn: false, was: was.calendar)
    :withdrawal(_) => @calendar.has_moved_last_day(@today, is_withdrawn: true, was: was.calendar)
  }

  @concessions == was.concessions + [Concession { date: @today, terms }]
    and @calendar.targets.size == was.calendar.targets.size
    and targets_follow_terms
    and make_ups_follow_terms
}

// A concession changes nothing that's counted today. It adds to no surplus, and to the shortfall of
// no period that's over.
spec fn Right.has_only_eased(self, was: Right) -> Bool {
  @counts_the_same_as(was, @today) and every period: Int {
    @balance(period, @today) <= max(was.balance(period, @today), 0)
      and if period < was.calendar.period_on(@today) {
        was.balance(period, @today) <= @balance(period, @today)
      }
  }
}
