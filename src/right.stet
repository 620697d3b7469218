// One distributor's exclusive right, and all that has been entered about it. This file has the code
// and its claims. The spec functions and lemmas behind those are in right/.
import time { Date }
import ./calendar { Calendar, MakeUp, Target }
import ./concession { Concession, Deferral, Extension, Terms, Waiver }
import ./event { Event, Grant, NewOrder, NewShipment, Notice, OrderPart, Reschedule, Return }
import ./measure { Measure }
import ./money { Amount, Money }
import ./purchases { Order, Purchases, Shipment }
import ./refusal { Refusal }
import ./territory { Territory }

part right/definitions, right/entry_rules, right/lemmas

// The make-up period that ended a right's exclusivity. Despite its name, `shortfall` is what was
// left to make up at the close, which can be less than the missed period's `Measure.shortfall`.
pub data Lapse { make_up: MakeUp, shortfall: Amount }

// `still_to_buy` is what's left to make up today, and so can be less than that shortfall too.
pub type Standing =
  | exclusive
  | making_up(make_up: MakeUp, still_to_buy: Money)  // The right is still exclusive.
  | ended(Lapse)

pub type Right {
  pub readonly today: Date,
  pub readonly grant: Grant,
  pub readonly territory: Territory,
  pub readonly calendar: Calendar = Calendar.new(),
  pub readonly purchases: Purchases = Purchases.new(),
  pub readonly concessions: List<Concession> = [],  // In the order that they were taken.
  pub readonly lapse: Lapse? = none,
}
  // Every notice has been given, and allows all of the grant's days or has been withdrawn.
  claim every make_up in @calendar.make_ups {
    make_up.noticed <= @today
      and make_up.noticed.plus_days(@grant.make_up_days) is some(granted)
      and if make_up.is_withdrawn {
        make_up.last_day <= @today
      } else {
        granted <= make_up.last_day
      }
  }

  // A right that isn't exclusive was given a notice, and the make-up period is over.
  claim if @lapse is some(lapse) {
    @calendar.make_ups.last() == lapse.make_up
      and lapse.make_up.last_day < @today
      and not lapse.make_up.is_withdrawn
  }

  // Nobody loses a right over a withdrawn notice, or within any extension that they were given.
  claim if @lapse is some(lapse) {
    every concession in @concessions {
      match concession.terms {
        :withdrawal(noticed) => noticed != lapse.make_up.noticed
        :extension(extension) => extension.last_day < @today
        :waiver(_) | :deferral(_) => true
      }
    }
  }

  claim every concession in @concessions {
    concession.date <= @today and concession.is_honored_by(@calendar.make_ups.last())
  }

  // The calendar has the latest day that any extension has given.
  claim every concession in @concessions {
    if concession.terms is :extension(extension) {
      @calendar.extended_to is some(latest) and extension.last_day <= latest
    }
  }

  claim if @calendar.extended_to is some(latest) { @was_extended_to(latest) }

  claim every _, shipment in @purchases.shipments { shipment.counts_on <= @today }
  claim every _, order in @purchases.orders { order.missed is none or order.deadline() < @today }

  // An end is final.
  claim every method { old @lapse is none or @lapse == old @lapse }

  // Nobody loses a right if the periods that were over at the notice have together met the total of
  // their targets.
  claim every method {
    if old @lapse is none and @lapse is some(lapse) {
      (old self).misses_total_at_close(lapse.make_up)
    }
  }

pub fn Right.new(today: Date, grant: Grant) -> Right {
  claim result.is_exclusive() and result.today == today and result.grant == grant
  claim result.territory == Territory(grant.country, grant.product_line)
  claim result.calendar.targets.is_empty() and result.calendar.make_ups.is_empty()
  claim result.purchases.orders.is_empty() and result.purchases.shipments.is_empty()
  claim result.concessions.is_empty()

  Right { today, grant, territory: Territory(grant.country, grant.product_line) }
}

pub fn Right.is_exclusive(self) -> Bool { @lapse is none }

pub fn Right.blocks(self, territory: Territory) -> Bool {
  @territory == territory and @is_exclusive()
}

// Moves to the start of a day, and closes any make-up period whose last day came before it.
pub fn Right.advance_to(edit self, day: Date) {
  require @today <= day
  claim identical(self, Right { ..old self, today: day, lapse: @lapse })

  // Exclusivity ends if a make-up period closes with something left to make up, and not otherwise.
  // A surplus that one period has used doesn't also save the right from another's shortfall.
  claim if @calendar.unfinished_make_up(old @today) is some(make_up) and make_up.last_day < day {
    if make_up.last_day.plus_days(1) is some(day_after) {
      @is_exclusive() == ((old self).spec_left_to_make_up(make_up, day_after) == 0)
        and if @is_exclusive() { (old self).is_enough_to_make_up(0, make_up, day_after) }
    }
  } else {
    @lapse == old @lapse
  }

  // The amount on record is the one that the make-up period closed with. Nobody loses a right over
  // a period whose whole target is met by what counts toward it.
  claim if @lapse != old @lapse and @lapse is some(lapse) {
    lapse.make_up.last_day.plus_days(1) is some(day_after)
      and lapse.shortfall == (old self).spec_left_to_make_up(lapse.make_up, day_after)
      and (old self).misses_target_at_close(lapse.make_up)
  }

  if @calendar.unfinished_make_up(@today) is some(make_up) and make_up.last_day < day {
    if Amount.of(@left_to_make_up_at_close(make_up)) is some(left) {
      @lapse = Lapse { make_up, shortfall: left }
    }
  }

  @today = day
}

fn Right.left_to_make_up_at_close(self, make_up: MakeUp) -> Money {
  day_after = make_up.last_day.plus_days(1) else panic("a later day has been reached")
  @left_to_make_up(make_up, day_after)
}

fn Right.left_to_make_up(self, make_up: MakeUp, day: Date) -> Money {
  require make_up.period < @calendar.period_on(make_up.noticed)
  claim result == @spec_left_to_make_up(make_up, day)
  claim @is_enough_to_make_up(result, make_up, day)

  over = @calendar.period_on(make_up.noticed)
  proof behind_is_shortfalls_less_surplus(self, over, day)
  measure.left_to_make_up(@measures_on(day)[..over], make_up.period)
}

// Records something that happened today, or fails with a Refusal.
pub fn Right.record(edit self, event: Event) fails Refusal {
  claim succeeds == (old self).accepts(event)
  claim if fails { identical(self, old self) }

  // Each kind of entry has a section in right/entry_rules.stet, with all that it promises.
  claim if succeeds and event is :target(target) { @has_recorded_target(target, old self) }
  claim if succeeds and event is :order(order) { @has_recorded_order(order, old self) }
  claim if succeeds and event is :shipment(sent) { @has_recorded_shipment(sent, old self) }
  claim if succeeds and event is :shortage(part) { @has_recorded_shortage(part, old self) }
  claim if succeeds and event is :cancellation(part) { @has_recorded_cancellation(part, old self) }
  claim if succeeds and event is :reschedule(change) { @has_recorded_reschedule(change, old self) }
  claim if succeeds and event is :goods_return(goods) { @has_recorded_return(goods, old self) }
  claim if succeeds and event is :notice(notice) { @has_recorded_notice(notice, old self) }
  claim if succeeds and event.is_concession() { @has_recorded_concession(event, old self) }
  claim if event.is_concession() { @has_only_eased(old self) }

  // Only time can end exclusivity.
  claim @lapse == old @lapse

  // An entry changes either the calendar or the purchases, and only a concession is also listed.
  claim if event is :target(_) | :notice(_) {
    identical(self, Right { ..old self, calendar: @calendar })
  } else if event.is_concession() {
    identical(self, Right { ..old self, calendar: @calendar, concessions: @concessions })
  } else {
    identical(self, Right { ..old self, purchases: @purchases })
  }

  // Only a reschedule changes a due date, and only that of its own order.
  claim every id, was in (old @purchases).orders {
    now = @purchases.orders[id]
    (now.due == was.due and now.missed == was.missed)
      or (event is :reschedule(change) and change.order == id)
  }

  // Only a notice moves what has been counted.
  claim if event is not :notice(_) { @calendar.has_kept_days_through(@today, old @calendar) }
  claim if event is not :shipment(_) | :notice(_) {
    every period: Int { @shipped_toward(period) == (old self).shipped_toward(period) }
  }

  // Only three kinds of entry start or change a make-up period.
  claim if @calendar.make_ups != old @calendar.make_ups {
    event is :notice(_) | :extension(_) | :withdrawal
  }

  // Whether the exporter ships on the due date, late, never or with defects makes no difference.
  // Nor does sending back goods that came late, or giving overdue or short ones a new date.
  claim every period: Int, day: Date {
    if (old self).is_up_to_exporter(event, day) {
      @calendar == old @calendar and @counted(period, day) == (old self).counted(period, day)
    }
  }

  // The targets add up to those that were set, less what was waived.
  claim @targets_and_waivers() - (old self).targets_and_waivers()
    == if succeeds and event is :target(target) { target.amount } else { 0 }

  match event {
    :grant(_) => fail Refusal.already_granted
    :target(target) => @calendar.add_target(@today, target)
    :order(order) => @purchases.order(@today, order.id, order.due, order.amount)
    :shipment(shipment) => @purchases.ship(@today, shipment.id, shipment.order, shipment.amount)
    :shortage(part) => @purchases.report_shortage(part.order, part.amount)
    :cancellation(part) => @purchases.cancel(@today, part.order, part.amount)
    :reschedule(change) => @purchases.reschedule(@today, change.order, change.due)
    :goods_return(goods) => @purchases.take_back(goods.shipment, goods.amount, goods.reason)
    :notice(notice) => @give_notice(notice)
    :waiver(waiver) => @waive(waiver)
    :deferral(deferral) => @defer(deferral)
    :extension(extension) => @extend(extension)
    :withdrawal => @withdraw_notice()
  }

  if event is not :notice(_) {
    proof purchases.same_past_same_totals(@purchases, @calendar, old @calendar, @today)
  }

  proof if event.is_concession() { a_concession_only_eases(old self, self, event) }
}

fn Right.give_notice(edit self, notice: Notice) {
  claim succeeds == (old self).accepts_notice(notice)
  claim if fails { identical(self, old self) } else { @has_recorded_notice(notice, old self) }

  if not @is_exclusive() { fail Refusal.not_exclusive }
  period = @calendar.period_ending(notice.period_through)
  if @measures()[period].shortfall() == 0 { fail Refusal.no_shortfall }

  @calendar.add_make_up(@today, period, @grant.make_up_days)
  prove every over: Int, day: Date {
    if over < @calendar.period_on(@today) { (old self).balance(over, day) <= @balance(over, day) }
  } by {
    keeping_days_keeps_the_balance(old self, self, over, day)
  }
}

fn Right.waive(edit self, waiver: Waiver) {
  claim succeeds == (old self).accepts_waiver(waiver)
  claim if fails { identical(self, old self) } else { @has_conceded(:waiver(waiver), old self) }
  claim @targets_and_waivers() == (old self).targets_and_waivers()
  claim @calendar.has_kept_days_through(@today, old @calendar)

  if not @is_exclusive() { fail Refusal.not_exclusive }
  period = @period_short_by(waiver.period_through, waiver.amount)

  @calendar.reduce_target(period, waiver.amount)
  @concessions.push(Concession { date: @today, terms: :waiver(waiver) })
}

fn Right.defer(edit self, deferral: Deferral) {
  claim succeeds == (old self).accepts_deferral(deferral)
  claim if fails { identical(self, old self) } else { @has_conceded(:deferral(deferral), old self) }
  claim @targets_and_waivers() == (old self).targets_and_waivers()
  claim @calendar.has_kept_days_through(@today, old @calendar)

  if not @is_exclusive() { fail Refusal.not_exclusive }
  from = @period_short_by(deferral.period_through, deferral.amount)
  to = @calendar.period_ending(deferral.to_through)

  @calendar.defer(@today, from, to, deferral.amount)
  @concessions.push(Concession { date: @today, terms: :deferral(deferral) })
}

// Returns the period that ends on a day, or fails unless it's short by at least `amount`.
fn Right.period_short_by(self, through: Date, amount: Amount) -> Size {
  period = @calendar.period_ending(through)
  shortfall = @measures()[period].shortfall()
  if amount > shortfall { fail Refusal.more_than_the_shortfall(shortfall) }

  period
}

fn Right.extend(edit self, extension: Extension) {
  claim succeeds == (old self).accepts_extension(extension)
  claim if fails {
    identical(self, old self)
  } else {
    @has_conceded(:extension(extension), old self)
  }

  claim @calendar.has_kept_days_through(@today, old @calendar)

  if not @is_exclusive() { fail Refusal.not_exclusive }

  @calendar.extend_make_up(@today, extension.last_day)
  @concessions.push(Concession { date: @today, terms: :extension(extension) })
}

fn Right.withdraw_notice(edit self) {
  claim succeeds == (old self).accepts_withdrawal()
  claim if fails { identical(self, old self) } else { @has_recorded_withdrawal(old self) }
  claim @calendar.has_kept_days_through(@today, old @calendar)

  if not @is_exclusive() { fail Refusal.not_exclusive }

  noticed = @calendar.withdraw_notice(@today)
  @concessions.push(Concession { date: @today, terms: :withdrawal(noticed) })
}

pub fn Right.standing(self) -> Standing {
  claim (result is :ended(_)) == not @is_exclusive()
  claim if result is :ended(lapse) { @lapse == lapse }
  claim (result is :making_up(_, _)) == any make_up in @calendar.make_ups {
    not make_up.is_withdrawn and make_up.noticed <= @today <= make_up.last_day
  }

  // What's left to make up is what the close would go by, and uses no surplus twice.
  claim if result is :making_up(make_up, still_to_buy) {
    @calendar.make_ups.last() == make_up
      and still_to_buy == @spec_left_to_make_up(make_up, @today)
      and @is_enough_to_make_up(still_to_buy, make_up, @today)
  }

  if @lapse is some(lapse) { return :ended(lapse) }
  make_up = @calendar.unfinished_make_up(@today) else return :exclusive
  :making_up(make_up, @left_to_make_up(make_up, @today))
}

// Returns a measure for each target, and then one for the time after the last target.
pub fn Right.measures(self) -> List<Measure> {
  // The periods' shipments add up to what was shipped: none is left out or counted twice.
  claim result.sum(measured => measured.shipped)
    == @purchases.shipments.values().sum(shipment => shipment.amount)

  // These are the figures that the claims on `record` are about.
  claim every period, measured in result {
    measured.shipped == @shipped_toward(period)
      and measured.unsupplied == @unsupplied_in(period, @today)
      and measured.shipped - measured.returned + measured.unsupplied == @counted(period, @today)
      and measured.carried_in == measure.carried_into(period, result)
  }

  claim result.size == @calendar.targets.size + 1
  claim every period, measured in result {
    measured.shortfall() == max(-@balance(period, @today), 0)
      and measured.surplus() == max(@balance(period, @today), 0)
  }

  @measures_on(@today)
}

// Returns what the measures will be on a day, if nothing else is recorded before then.
fn Right.measures_on(self, day: Date) -> List<Measure> {
  claim result.size == @calendar.targets.size + 1
  claim every period, measured in result {
    measured.target == if @calendar.targets.get(period) is some(target) { target.amount } else { 0 }
      and measured.carried_in == measure.carried_into(period, result)
  }

  claim every period, measured in result {
    measured.shipped == @shipped_toward(period)
      and measured.shipped - measured.returned + measured.unsupplied == @counted(period, day)
  }

  claim every period, measured in result { measured.unsupplied == @unsupplied_in(period, day) }

  claim every period, measured in result {
    measured.carried_in + @counted(period, day) - measured.target == @balance(period, day)
  }

  measure.measure(@calendar.quotas(), @purchases.credits(@calendar, day))
}
