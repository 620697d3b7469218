// Rules that compare two rights or two days, and the lemmas that they and the methods rely on.
part of right

// A shortfall depends on nothing but the targets and what is counted. So an event that leaves
// those alone, as each of the exporter's failures does, changes no shortfall.
pub proof fn same_counts_same_shortfall(a: Right, b: Right, period: Size, day: Date) {
  require a.calendar.targets == b.calendar.targets, period <= a.calendar.targets.size
  require a.counts_the_same_as(b, day)
  claim a.measures_on(day)[period].shortfall() == b.measures_on(day)[period].shortfall()

  counting_more_keeps_the_balance(a, day, b, day, period)
  counting_more_keeps_the_balance(b, day, a, day, period)
}

// Nor does such an event change what's left to make up.
pub proof fn same_counts_same_left_to_make_up(a: Right, b: Right, make_up: MakeUp, day: Date) {
  require a.calendar == b.calendar
  require a.counts_the_same_as(b, day)
  claim a.spec_left_to_make_up(make_up, day) == b.spec_left_to_make_up(make_up, day)

  counting_more_keeps_the_balance(a, day, b, day, make_up.period)
  counting_more_keeps_the_balance(b, day, a, day, make_up.period)
}

// Time alone never adds to a shortfall.
pub proof fn waiting_adds_no_shortfall(right: Right, period: Size, day: Date) {
  require period <= right.calendar.targets.size, right.today <= day
  claim right.measures_on(day)[period].shortfall() <= right.measures()[period].shortfall()

  counting_more_keeps_the_balance(right, right.today, right, day, period)
}

// Nor does it add to what's left to make up, so a distributor who is told that nothing is left
// keeps its right unless more is entered.
pub proof fn waiting_adds_nothing_to_make_up(right: Right, make_up: MakeUp, day: Date) {
  require right.today <= day
  claim right.spec_left_to_make_up(make_up, day) <= right.spec_left_to_make_up(make_up, right.today)

  counting_more_keeps_the_balance(right, right.today, right, day, make_up.period)
}

// Counting more never hurts: with the same targets, no period stands any worse for it.
proof fn counting_more_keeps_the_balance(
  a: Right,
  a_day: Date,
  b: Right,
  b_day: Date,
  period: Int,
) {
  require a.calendar.targets == b.calendar.targets
  require every at: Int { a.counted(at, a_day) <= b.counted(at, b_day) }
  claim a.balance(period, a_day) <= b.balance(period, b_day)

  if period > 0 {
    counting_more_keeps_the_balance(a, a_day, b, b_day, period - 1)
  }
}

// The first periods are behind by their shortfalls, less the surplus that the last of them leaves.
proof fn behind_is_shortfalls_less_surplus(right: Right, periods: Int, day: Date) {
  require periods > 0
  claim right.behind(periods, day)
    == range_list(0, periods).sum(period => max(-right.balance(period, day), 0))
      - max(right.balance(periods - 1, day), 0)

  if periods > 1 { behind_is_shortfalls_less_surplus(right, periods - 1, day) }
}

// A period stands no worse in another calendar, if neither it nor an earlier one loses a day there.
proof fn keeping_days_keeps_the_balance(was: Right, now: Right, period: Int, day: Date) {
  require identical(was.purchases, now.purchases), was.calendar.targets == now.calendar.targets
  require every each: Date {
    was.calendar.period_for(each) > period
      or now.calendar.period_for(each) == was.calendar.period_for(each)
  }

  claim was.balance(period, day) <= now.balance(period, day)

  prove was.counted(period, day) <= now.counted(period, day)

  if period > 0 { keeping_days_keeps_the_balance(was, now, period - 1, day) }
}

proof fn a_concession_only_eases(was: Right, now: Right, event: Event) {
  require event.is_concession(),
    was.accepts(event),
    now.has_recorded_concession(event, was),
    now.today == was.today
  require now.counts_the_same_as(was, was.today)
  claim now.has_only_eased(was)

  prove every period: Int {
    now.balance(period, was.today) <= max(was.balance(period, was.today), 0)
      and if period < was.calendar.period_on(was.today) {
        was.balance(period, was.today) <= now.balance(period, was.today)
      }
  } by {
    cutting_shortfalls_only_eases(was, now, period, was.today)
  }
}

// No target falls by more than its shortfall, and none rises in a period that's over.
proof fn cutting_shortfalls_only_eases(was: Right, now: Right, period: Int, day: Date) {
  require now.counts_the_same_as(was, day)
  require every at: Int {
    was.target_of(at) - now.target_of(at) <= max(-was.balance(at, day), 0)
  }

  require every at: Int {
    if at < was.calendar.period_on(day) { now.target_of(at) <= was.target_of(at) }
  }

  claim now.balance(period, day) <= max(was.balance(period, day), 0)
  claim if period < was.calendar.period_on(day) {
    was.balance(period, day) <= now.balance(period, day)
  }

  if period > 0 { cutting_shortfalls_only_eases(was, now, period - 1, day) }
}
