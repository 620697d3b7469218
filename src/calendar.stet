// Says which period each day's purchases count toward.
import time { Date }
import ./money { Amount, Quota }
import ./refusal { Refusal }

pub data Target { through: Date, amount: Quota }

pub type Days = Int where it >= 1, "must be at least 1"

// The chance to make up one period's shortfall. It begins the day after the notice, but the
// notice also covers earlier days, as `Calendar.covers` says.
pub data MakeUp {
  period: Size,
  noticed: Date,
  last_day: Date,
  is_withdrawn: Bool = false,  // If so, `last_day` is the withdrawal's date, and nothing is judged.
} where noticed < last_day or (is_withdrawn and noticed == last_day)

// Periods are numbered from 0, and each begins the day after the one before it. One more follows
// the last target, so that a purchase has a period even while the next target is being negotiated.
pub type Calendar {
  pub readonly targets: List<Target> = [],
  pub readonly make_ups: List<MakeUp> = [],
  pub readonly extended_to: Date? = none,  // The latest last day that an extension has given.
}
  claim every later in 0..@targets.size {
    every earlier in 0..later { @targets[earlier].through < @targets[later].through }
  }

  // A notice is for a period that's over.
  claim every make_up in @make_ups {
    make_up.period < @targets.size and @targets[make_up.period].through < make_up.noticed
  }

  // Make-up periods never overlap.
  claim every later in 0..@make_ups.size {
    every earlier in 0..later { @make_ups[earlier].last_day < @make_ups[later].noticed }
  }

  // A day that a notice has taken never moves again, unless it's after that notice's withdrawal.
  claim every method {
    every day: Date {
      was = (old self).period_for(day)
      is_given_up =
        @make_ups.last() is some(latest) and latest.is_withdrawn and latest.last_day < day
      was == (old self).period_on(day) or @period_for(day) == was or is_given_up
    }
  }

internal fn Calendar.new() -> Calendar { Calendar {} }

internal fn Calendar.add_target(edit self, today: Date, target: Target) {
  // Otherwise the new period could end among the days that a notice reaches back to.
  proved require every make_up in @make_ups { make_up.noticed <= today }

  claim if fails { self == old self } else { @targets == old @targets + [target] }

  // What has been counted stays in its period.
  claim @has_kept_days_through(today, old self)

  if target.through < today { fail Refusal.target_in_the_past }
  if @targets.last() is some(last) and target.through <= last.through {
    fail Refusal.target_overlaps(last.through)
  }

  @targets.push(target)
}

internal fn Calendar.reduce_target(edit self, period: Size, amount: Amount) {
  require period < @targets.size, amount <= @targets[period].amount
  claim every day: Date { @period_for(day) == (old self).period_for(day) }

  @targets[period].amount -= amount
}

// Moves a part of one period's target to a later one's.
internal fn Calendar.defer(edit self, today: Date, from: Size, to: Size, amount: Amount) {
  require from < @targets.size, to < @targets.size, amount <= @targets[from].amount
  claim every day: Date { @period_for(day) == (old self).period_for(day) }

  if to <= from { fail Refusal.deferral_not_later }
  if @targets[to].through < today { fail Refusal.deferral_to_the_past(@targets[to].through) }

  @targets[to].amount = @targets[to].amount.checked_add(amount) else fail Refusal.target_too_large
  @targets[from].amount -= amount
}

// Starts the make-up period for a notice that's given today. It lasts for `days`, or for as long as
// an extension of a withdrawn notice promised, if that's longer.
internal fn Calendar.add_make_up(edit self, today: Date, period: Size, days: Days) {
  require period < @targets.size
  claim if fails { self == old self }
  claim if succeeds {
    @make_ups.last() is some(make_up) and @has_moved_days_for(make_up, old self)
  }

  if today <= @targets[period].through { fail Refusal.period_not_over }
  if @make_ups.last() is some(latest) and today <= latest.last_day {
    if latest.is_withdrawn { fail Refusal.notice_withdrawn_today }
    fail Refusal.make_up_is_running(latest.last_day)
  }

  granted = today.plus_days(days) else fail Refusal.make_up_past_the_calendar
  last_day = max(granted, @extended_to else granted)
  @make_ups.push(MakeUp { period, noticed: today, last_day })
}

internal fn Calendar.extend_make_up(edit self, today: Date, last_day: Date) {
  claim @has_kept_days_through(today, old self)

  running = @unfinished_make_up(today) else fail Refusal.no_make_up_is_running
  if last_day <= running.last_day { fail Refusal.extension_not_later(running.last_day) }

  @make_ups[@make_ups.size - 1] = MakeUp { ..running, last_day }
  @extended_to = last_day
}

// Stops the running make-up period with today, and returns the date of its notice.
internal fn Calendar.withdraw_notice(edit self, today: Date) -> Date {
  proved require every make_up in @make_ups { make_up.noticed <= today }
  claim @has_kept_days_through(today, old self)

  running = @unfinished_make_up(today) else fail Refusal.no_make_up_is_running

  @make_ups[@make_ups.size - 1] = MakeUp { ..running, last_day: today, is_withdrawn: true }
  running.noticed
}

pub fn Calendar.unfinished_make_up(self, today: Date) -> MakeUp? {
  claim if @make_ups.last() is some(latest) and latest.is_withdrawn {
    result is none
  } else {
    (result is not none) == any make_up in @make_ups { today <= make_up.last_day }
  }

  claim result is none or result == @make_ups.last()

  latest = try @make_ups.last()
  if today <= latest.last_day and not latest.is_withdrawn { latest } else { none }
}

// Returns each period's target, which is 0 for the one that follows the last target.
internal fn Calendar.quotas(self) -> List<Quota> {
  var quotas: List<Quota> = @targets.map(target => target.amount)
  quotas.push(0)
  quotas
}

internal fn Calendar.period_ending(self, through: Date) -> Size {
  @targets.find_where(target => target.through == through) else fail Refusal.unknown_period(through)
}

// Returns the period that a day falls in.
pub fn Calendar.period_on(self, day: Date) -> Size {
  claim result <= @targets.size
  claim every period, target in @targets { (period < result) == (target.through < day) }

  @targets.partition_point(target => target.through < day)
}

// Returns the period that a day's purchases count toward. If a notice covers the day, that's the
// missed one, even once it has been made up. The excess comes forward again as its surplus.
pub fn Calendar.period_for(self, day: Date) -> Size {
  claim result <= @targets.size
  claim every make_up in @make_ups {
    if @covers(make_up, day) { result == make_up.period }
  }

  claim result == @period_on(day) or any make_up in @make_ups { @covers(make_up, day) }

  // Only the next make-up period to close can cover the day.
  next = @make_ups.get(@make_ups.partition_point(make_up => make_up.last_day < day))
    else return @period_on(day)
  if next.noticed <= day { return next.period }  // This only saves the second search.

  period = @period_on(day)
  was_over_at_notice = @targets.get(period) is some(target) and target.through < next.noticed
  if was_over_at_notice { period } else { next.period }
}

// Whether a notice covers a day. It reaches back from its make-up period's last day until it meets
// a period or a make-up period that was over when it was given.
pub spec fn Calendar.covers(self, make_up: MakeUp, day: Date) -> Bool {
  day <= make_up.last_day
    and not (any target in @targets { day <= target.through < make_up.noticed })
    and not (any earlier in @make_ups { day <= earlier.last_day < make_up.noticed })
}

// Whether a new notice has moved the days that it covers to the missed period, and no others.
pub spec fn Calendar.has_moved_days_for(self, make_up: MakeUp, was: Calendar) -> Bool {
  every day: Date {
    @period_for(day) == if was.covers(make_up, day) { make_up.period } else { was.period_for(day) }
  }
}

// Whether each day through `last` counts toward the period that it did in `was`.
pub spec fn Calendar.has_kept_days_through(self, last: Date, was: Calendar) -> Bool {
  every day: Date {
    if day <= last { @period_for(day) == was.period_for(day) }
  }
}

// Whether the latest make-up period now ends as given, and the others are as they were.
pub spec fn Calendar.has_moved_last_day(
  self,
  last_day: Date,
  is_withdrawn: Bool,
  was: Calendar,
) -> Bool {
  @make_ups.size == was.make_ups.size
    and (every earlier in 0..@make_ups.size - 1 { @make_ups[earlier] == was.make_ups[earlier] })
    and @make_ups.last() is some(now)
    and was.make_ups.last() is some(before)
    and now.period == before.period
    and now.noticed == before.noticed
    and now.last_day == last_day
    and now.is_withdrawn == is_withdrawn
}
