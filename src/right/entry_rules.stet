// When each kind of entry is accepted, and what it then does.
part of right

// Whether a day is the latest of those that the grant and the extensions give a notice of today.
spec fn Right.is_last_day_promised(self, day: Date) -> Bool {
  @today.plus_days(@grant.make_up_days) is some(granted)
    and (day == granted or (granted < day and @was_extended_to(day)))
    and every agreed in @concessions {
      if agreed.terms is :extension(extension) { extension.last_day <= day }
    }
}

spec fn Right.targets_and_waivers(self) -> Money {
  @calendar.targets.sum(target => target.amount)
    + @concessions.sum(agreed => if agreed.terms is :waiver(waiver) { waiver.amount } else { 0 })
}

// Whether no surplus is larger today than in `was`, and no period that's over stands any worse.
spec fn Right.has_only_eased(self, was: Right) -> Bool {
  every period: Int {
    @balance(period, @today) <= max(was.balance(period, @today), 0)
      and if period < was.calendar.period_on(@today) {
        was.balance(period, @today) <= @balance(period, @today)
      }
  }
}

// Whether every period that was over in `was` stands at least as well as it did there.
spec fn Right.has_spared_the_past_of(self, was: Right) -> Bool {
  every period: Int, day: Date {
    if period < was.calendar.period_on(was.today) {
      was.balance(period, day) <= @balance(period, day)
    }
  }
}

// Whether an event can be true today.
pub spec fn Right.accepts(self, event: Event) -> Bool {
  orders = @purchases.orders
  match event {
    :grant(_) => false
    :target(target) => @today <= target.through
      and every earlier in @calendar.targets { earlier.through < target.through }
    :order(order) =>
      not orders.has(order.id) and @today <= order.due and @purchases.has_room_for(order.amount)
    :shipment(shipment) => not @purchases.shipments.has(shipment.id)
      and orders.get(shipment.order) is some(order)
      and order.shipped + order.canceled + shipment.amount <= order.amount
    :shortage(part) => orders.get(part.order) is some(order)
      and order.shipped + order.canceled + order.short + part.amount <= order.amount
    :cancellation(part) => orders.get(part.order) is some(order)
      and @today <= order.deadline()
      and order.shipped + order.canceled + order.short + part.amount <= order.amount
    :reschedule(change) => orders.get(change.order) is some(order)
      and order.shipped + order.canceled < order.amount
      and (order.short == 0 or order.due < @today or order.missed is not none)
      and change.due != order.due
      and @today <= change.due
    :goods_return(goods) => @purchases.shipments.get(goods.shipment) is some(shipment)
      and shipment.returned + goods.amount <= shipment.amount
    :notice(notice) => @accepts_notice(notice)
    :waiver(waiver) => @lapse is none and @owes(waiver.period_through, waiver.amount)
    :deferral(deferral) => @lapse is none and @accepts_deferral(deferral)
    :extension(extension) => @lapse is none and any make_up in @calendar.make_ups {
      not make_up.is_withdrawn and @today <= make_up.last_day < extension.last_day
    }
    :withdrawal => @lapse is none and any make_up in @calendar.make_ups {
      not make_up.is_withdrawn and @today <= make_up.last_day
    }
  }
}

spec fn Right.accepts_deferral(self, deferral: Deferral) -> Bool {
  @owes(deferral.period_through, deferral.amount)
    and deferral.period_through < deferral.to_through
    and @today <= deferral.to_through
    and any target in @calendar.targets {
      target.through == deferral.to_through and target.amount + deferral.amount <= money.largest
    }
}

spec fn Right.owes(self, through: Date, amount: Money) -> Bool {
  any period, target in @calendar.targets {
    target.through == through and @balance(period, @today) + amount <= 0
  }
}

spec fn Right.accepts_notice(self, notice: Notice) -> Bool {
  is_short = any period, target in @calendar.targets {
    target.through == notice.period_through and @balance(period, @today) < 0
  }

  is_short
    and notice.period_through < @today
    and @lapse is none
    and @today.plus_days(@grant.make_up_days) is not none
    and every make_up in @calendar.make_ups { make_up.last_day < @today }
}

// Whether an event that's new since `was` stands in this right's records.
spec fn Right.has_kept(self, event: Event, was: Right) -> Bool {
  orders = @purchases.orders
  match event {
    :grant(_) => false
    :target(target) => @calendar.targets == was.calendar.targets + [target]
    :notice(_) => @calendar.targets == was.calendar.targets
      and @calendar.make_ups.last() is some(make_up)
      and @calendar.make_ups == was.calendar.make_ups + [make_up]
    :order(order) => orders.get(order.id) == Order { due: order.due, amount: order.amount }
    :shipment(shipment) => orders.get(shipment.order) is some(order)
      and @purchases.shipments.get(shipment.id) == Shipment {
        counts_on: min(@today, order.deadline()),
        is_late: @today > order.deadline(),
        amount: shipment.amount,
      }
    :shortage(part) => orders.get(part.order) is some(now)
      and was.purchases.orders.get(part.order) is some(before)
      and now.short == before.short + part.amount
    :cancellation(part) => orders.get(part.order) is some(now)
      and was.purchases.orders.get(part.order) is some(before)
      and now.canceled == before.canceled + part.amount
    :reschedule(change) => orders.get(change.order) is some(now)
      and was.purchases.orders.get(change.order) is some(before)
      and now == Order { ..before, due: change.due, missed: now.missed }
      and now.deadline() == if before.deadline() < @today { before.deadline() } else { change.due }
    :goods_return(goods) => @purchases.shipments.get(goods.shipment) is some(now)
      and was.purchases.shipments.get(goods.shipment) is some(before)
      and now.returned == before.returned + goods.amount
    :waiver(waiver) =>
      @has_conceded(:waiver(waiver), was) and @calendar.make_ups == was.calendar.make_ups
    :deferral(deferral) =>
      @has_conceded(:deferral(deferral), was) and @calendar.make_ups == was.calendar.make_ups
    :extension(extension) => @has_conceded(:extension(extension), was)
      and @calendar.has_moved_last_day(extension.last_day, is_withdrawn: false, was: was.calendar)
    :withdrawal => was.calendar.make_ups.last() is some(make_up)
      and @has_conceded(:withdrawal(make_up.noticed), was)
      and @calendar.has_moved_last_day(@today, is_withdrawn: true, was: was.calendar)
  }
}

// Whether a concession has been listed since `was`, and the targets have changed by just its terms.
spec fn Right.has_conceded(self, terms: Terms, was: Right) -> Bool {
  @concessions == was.concessions + [Concession { date: @today, terms }]
    and @calendar.targets.size == was.calendar.targets.size
    and every period, before in was.calendar.targets {
      now = @calendar.targets[period]
      now.through == before.through
        and now.amount == before.amount + terms.change_to_target(before.through)
    }
}

// Whether an event only says how well the exporter filled an order. For a shipment, `day` has to
// be after the due date, since until then the order wouldn't have counted without it.
spec fn Right.is_up_to_exporter(self, event: Event, day: Date) -> Bool {
  match event {
    :shortage(_) => true
    :goods_return(goods) => goods.reason is :defective
      or (@purchases.shipments.get(goods.shipment) is some(shipment) and shipment.is_late)
    :shipment(shipment) => @purchases.orders.get(shipment.order) is some(order)
      and order.deadline() <= @today
      and order.deadline() < day
    :reschedule(change) => @purchases.orders.get(change.order) is some(order)
      and (order.due < @today or order.missed is not none or order.short > 0)
    :grant(_) | :target(_) | :order(_) | :cancellation(_) | :notice(_) => false
    :waiver(_) | :deferral(_) | :extension(_) | :withdrawal => false
  }
}
