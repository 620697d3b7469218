// Compares the library with a clerk who keeps running totals, and closes the books every night.
// The clerk counts in whole numbers and days, and calls nothing of the library's.
import random
import time { Date }
import ./book { Book }
import ./calendar { MakeUp, Target }
import ./concession { Concession, Deferral, Extension, Terms, Waiver }
import ./event { Event, Grant, NewOrder, NewShipment, Notice, OrderPart, Reschedule, Return }
import ./helpers { date }
import ./money { Money }
import ./right { Lapse, Right, Standing }
import ./territory { Territory }

// Orders, shipments and periods are named by their positions.
pub type Step =
  | target(through: Int, amount: Int)
  | order(due: Int, amount: Int)
  | ship(order: Int, amount: Int)
  | shortage(order: Int, amount: Int)
  | cancel(order: Int, amount: Int)
  | reschedule(order: Int, due: Int)
  | take_back(shipment: Int, amount: Int, is_defective: Bool)
  | notice(period: Int)
  | waive(period: Int, amount: Int)
  | defer(period: Int, to: Int, amount: Int)
  | extend(last_day: Int)
  | withdraw

pub data Page { target: Int = 0, shipped: Int = 0, returned: Int = 0, unsupplied: Int = 0 }

pub data Ordered {
  due: Int,
  open: Int,
  short: Int = 0,
  had_shortage: Bool = false,
  relieved: Int? = none,
  relieved_on: Int? = none,
}

pub data Sent { period: Int, kept: Int, is_late: Bool }
pub data Warning { period: Int, day: Int, last_day: Int }
pub data Loss { warning: Warning, left_to_make_up: Int }

// A concession, as the library should list it and as the report should word it.
pub data Memo { day: Int, terms: Terms, words: Text }

pub data Clerk {
  make_up_days: Int,
  day: Int = 0,
  period_ends: List<Int> = [],
  pages: List<Page> = [Page {}],
  current: Int = 0,
  orders: List<Ordered> = [],
  shipments: List<Sent> = [],
  warning: Warning? = none,
  dropped_today: Warning? = none,
  promised_days: List<Int> = [],
  loss: Loss? = none,
  memos: List<Memo> = [],
}

pub fn Clerk.is_exclusive(self) -> Bool { @loss is none }

fn Clerk.open_page(self) -> Int { @warning?.period else @dropped_today?.period else @current }

// Moves all that's on the current period's page. What an earlier notice took is no longer there.
fn Clerk.move_back(edit self, missed: Int) {
  page = @pages[@current]
  @pages[@current] = Page { target: page.target }
  @pages[missed].shipped += page.shipped
  @pages[missed].returned += page.returned
  @pages[missed].unsupplied += page.unsupplied
  for edit sent in @shipments {
    if sent.period == @current { sent.period = missed }
  }

  for edit order in @orders {
    if order.relieved == @current { order.relieved = missed }
  }
}

// Returns what each period is short by, or a negative number if it has a surplus.
pub fn Clerk.missing(self) -> List<Int> {
  var all_missing = List<Int>(), surplus = 0
  for page in @pages {
    missing = (page.target - page.unsupplied) - (surplus + page.shipped - page.returned)
    all_missing.push(missing)
    surplus = max(-missing, 0)
  }

  all_missing
}

pub fn Clerk.shortfalls(self) -> List<Int> { @missing().map(missing => max(missing, 0)) }

pub fn Clerk.left_to_make_up(self, warning: Warning) -> Int {
  var targets = 0, counted = 0
  for period, end in @period_ends {
    if end >= warning.day { continue }
    page = @pages[period]
    targets += page.target
    counted += page.shipped - page.returned + page.unsupplied
  }

  min(@shortfalls()[warning.period], max(targets - counted, 0))
}

pub fn Clerk.close_day(edit self) {
  period = @open_page()
  for edit order in @orders {
    if order.due != @day or order.relieved is not none { continue }
    order.relieved = period
    order.relieved_on = @day
    @pages[period].unsupplied += order.open + order.short
  }

  if @warning is some(warning) and @day == warning.last_day {
    left_to_make_up = @left_to_make_up(warning)
    if left_to_make_up > 0 { @loss = Loss { warning, left_to_make_up } }
    @warning = none
  }

  @dropped_today = none
  if @period_ends.has(@day) { @current += 1 }
  @day += 1
}

// Returns false if the step has to be refused.
pub fn Clerk.enter(edit self, step: Step) -> Bool {
  match step {
    :target(through, amount) => {
      if through < @day or @period_ends.any(end => end >= through) { return false }
      @pages[@period_ends.size].target = amount
      @pages.push(Page {})
      @period_ends.push(through)
    }
    :order(due, amount) => {
      if due < @day { return false }
      @orders.push(Ordered { due, open: amount })
    }
    :ship(at, amount) => {
      period = @orders.get(at)?.relieved else @open_page()
      edit order = @orders.get(at) else return false
      if amount > order.open + order.short { return false }
      order.short -= max(amount - order.open, 0)
      order.open = max(order.open - amount, 0)
      if order.relieved is not none { @pages[period].unsupplied -= amount }
      @pages[period].shipped += amount
      @shipments.push(Sent { period, kept: amount, is_late: order.relieved is not none })
    }
    :shortage(at, amount) => {
      edit order = @orders.get(at) else return false
      if amount > order.open { return false }
      order.open -= amount
      order.short += amount
      order.had_shortage = true
    }
    :cancel(at, amount) => {
      edit order = @orders.get(at) else return false
      if amount > order.open or order.relieved is not none { return false }
      order.open -= amount
    }
    :reschedule(at, due) => {
      edit order = @orders.get(at) else return false
      if order.open + order.short == 0 or due == order.due or due < @day { return false }
      if order.had_shortage and order.relieved is none { return false }
      order.due = due
    }
    :take_back(at, amount, is_defective) => {
      edit sent = @shipments.get(at) else return false
      if amount > sent.kept { return false }
      sent.kept -= amount
      @pages[sent.period].returned += amount
      if is_defective or sent.is_late { @pages[sent.period].unsupplied += amount }
    }
    :notice(period) => {
      if not @is_exclusive() or @warning is not none or period >= @current { return false }
      if @dropped_today is not none or @shortfalls()[period] == 0 { return false }
      var last_day = @day + @make_up_days
      for promised in @promised_days { last_day = max(last_day, promised) }
      @warning = Warning { period, day: @day, last_day }
      @move_back(period)
    }
    :waive(period, amount) => {
      if not @may_let_off(period, amount) { return false }
      @pages[period].target -= amount
      period_through = @end_of(period)
      @note(
        :waiver(Waiver { period_through, amount: Money(amount) }),
        "{amount}.00 waived for the period through {period_through}",
      )
    }
    :defer(period, to, amount) => {
      if not @may_let_off(period, amount) { return false }
      if to <= period or to >= @period_ends.size or to < @current { return false }
      @pages[period].target -= amount
      @pages[to].target += amount
      (period_through, to_through) = (@end_of(period), @end_of(to))
      @note(
        :deferral(Deferral { period_through, to_through, amount: Money(amount) }),
        "{amount}.00 deferred from the period through {period_through} "
          + "to the one through {to_through}",
      )
    }
    :extend(last_day) => {
      warning = @warning else return false
      if last_day <= warning.last_day { return false }
      @warning = Warning { ..warning, last_day }
      @promised_days.push(last_day)
      @note(
        :extension(Extension { last_day: on_day(last_day) }),
        "make-up period extended to {on_day(last_day)}",
      )
    }
    :withdraw => {
      warning = @warning.take() else return false
      @dropped_today = warning
      @note(:withdrawal(on_day(warning.day)), "notice of {on_day(warning.day)} withdrawn")
    }
  }

  true
}

fn Clerk.may_let_off(self, period: Int, amount: Int) -> Bool {
  @is_exclusive() and period < @period_ends.size and amount <= @shortfalls()[period]
}

fn Clerk.note(edit self, terms: Terms, words: Str) { @memos.push(Memo { day: @day, terms, words }) }

// For a period with no target, this is a day on which none ends.
pub fn Clerk.end_of(self, period: Int) -> Date { on_day(@period_ends.get(period) else -1) }

pub fn on_day(day: Int) -> Date {
  date("2027-12-20").plus_days(day) else panic("a run is short")
}

pub fn Clerk.event_for(self, step: Step) -> Event {
  match step {
    :target(through, amount) => :target(Target { through: on_day(through), amount: Money(amount) })
    :order(due, amount) =>
      :order(NewOrder { id: "{@orders.size}", due: on_day(due), amount: Money(amount) })
    :ship(at, amount) =>
      :shipment(NewShipment { id: "{@shipments.size}", order: "{at}", amount: Money(amount) })
    :shortage(at, amount) => :shortage(OrderPart { order: "{at}", amount: Money(amount) })
    :cancel(at, amount) => :cancellation(OrderPart { order: "{at}", amount: Money(amount) })
    :reschedule(at, due) => :reschedule(Reschedule { order: "{at}", due: on_day(due) })
    :take_back(at, amount, is_defective) => :goods_return(Return {
      shipment: "{at}",
      amount: Money(amount),
      reason: if is_defective { :defective } else { :unwanted },
    })
    :notice(period) => :notice(Notice { period_through: @end_of(period) })
    :waive(period, amount) =>
      :waiver(Waiver { period_through: @end_of(period), amount: Money(amount) })
    :defer(period, to, amount) => :deferral(Deferral {
      period_through: @end_of(period),
      to_through: @end_of(to),
      amount: Money(amount),
    })
    :extend(last_day) => :extension(Extension { last_day: on_day(last_day) })
    :withdraw => :withdrawal
  }
}

// Mostly names recent things, so that steps overlap, and now and then one that doesn't exist.
pub fn Clerk.draw_step(self, edit rng: random.Rng) -> Step {
  // Otherwise a fresh notice would seldom come while an extension still has long to run.
  if @promised_days.any(promised => promised > @day + @make_up_days) and rng.below(2) == 0 {
    if @warning is not none { return :withdraw }
    return :notice(@shortfalls().find_where(shortfall => shortfall > 0) else 0)
  }

  order = max(@orders.size - rng.below(5), 0)
  amount = 1 + rng.below(3)
  match rng.below(16) {
    0 => :target(@day - 1 + rng.below(9), rng.below(30))
    1..=3 => :order(@day - 1 + rng.below(7), amount * 2)
    4..=6 => :ship(order, amount)
    7 => :shortage(order, amount)
    8 => :cancel(order, amount)
    9 => :take_back(rng.below(@shipments.size + 1), amount, rng.below(2) == 0)
    10 | 11 => :notice(max(@period_ends.size - rng.below(4), 0))
    12 => :reschedule(order, @day - 1 + rng.below(7))
    else => @draw_concession(edit rng)
  }
}

// Half of the amounts are the whole shortfall, or just too much.
fn Clerk.draw_concession(self, edit rng: random.Rng) -> Step {
  period = max(@period_ends.size - rng.below(5), 0)
  amount = if rng.below(2) == 0 {
    1 + rng.below(5)
  } else {
    max(@shortfalls()[period] + rng.below(2), 1)
  }

  last = max(@period_ends.size - 1, 0)
  match rng.below(10) {
    0 => :waive(period, amount)
    1 | 2 => :extend((@warning?.last_day else @day) - 1 + rng.below(12))
    3 | 4 => :withdraw
    5..=8 => :defer(min(period, max(last - 1, 0)), last, amount)  // This is likelier to be valid.
    else => :defer(period, max(@period_ends.size - rng.below(3), 0), amount)
  }
}

fn Warning.make_up(self) -> MakeUp {
  MakeUp { period: @period, noticed: on_day(@day), last_day: on_day(@last_day) }
}

fn Clerk.standing(self) -> Standing {
  if @loss is some(loss) {
    return :ended(Lapse { make_up: loss.warning.make_up(), shortfall: Money(loss.left_to_make_up) })
  }

  warning = @warning else return :exclusive
  :making_up(warning.make_up(), Money(@left_to_make_up(warning)))
}

pub fn expect_agreement(right: Right, clerk: Clerk) {
  measures = right.measures()
  expect measures.map(each => (Money(each.target), each.shipped, each.returned, each.unsupplied))
    == clerk.pages.map(page => {
      (Money(page.target), Money(page.shipped), Money(page.returned), Money(page.unsupplied))
    })

  expect measures.map(each => each.shortfall()) == clerk.shortfalls().map(each => Money(each))
  expect measures.map(each => each.surplus()) == clerk.missing().map(each => Money(max(-each, 0)))
  expect right.is_exclusive() == clerk.is_exclusive()
  expect right.standing() == clerk.standing()
  expect right.concessions
    == clerk.memos.map(memo => Concession { date: on_day(memo.day), terms: memo.terms })
}

// Returns the book that the run ends with.
fn run_both(seed: u64) -> Book {
  make_up_days = 4
  var rng = random.new(seed), clerk = Clerk { make_up_days }, book = Book.new(on_day(0))
  grant = Grant { distributor: "Hoa Sen", country: "VN", product_line: "skincare", make_up_days }
  book.record("R", :grant(grant))
  for _ in 0..180 {
    if rng.below(5) == 0 {
      // The book skips the days between, which the clerk closes one at a time.
      for _ in 0..=rng.below(3) { clerk.close_day() }
      book.advance_to(on_day(clerk.day))
    } else {
      step = clerk.draw_step(edit rng)
      var is_recorded = true
      book.record("R", clerk.event_for(step)) catch _ { is_recorded = false }
      expect is_recorded == clerk.enter(step)
    }

    expect_agreement(book.rights["R"], clerk)
    expect (book.appointment(Territory("VN", "skincare")) is :blocked(_)) == clerk.is_exclusive()
  }

  book
}

test "the book agrees with the clerk after every step" (seed: u64) { _ = run_both(seed) }

test "the runs include both make-up periods that save a right and ones that end it" {
  var saved = 0, ended = 0
  for seed in 0..200 {
    book = run_both(u64(seed))
    if book.rights["R"].calendar.make_ups.size > 1 { saved += 1 }
    if not book.rights["R"].is_exclusive() { ended += 1 }
  }

  expect saved >= 20 and ended >= 20
}

test "the runs include each concession, in rights that last and in rights that end" {
  is_exclusive = each(true, false)
  var taken = List<Terms>()
  for seed in 0..200 {
    book = run_both(u64(seed))
    right = book.rights["R"]
    if right.is_exclusive() == is_exclusive {
      taken.append(right.concessions.map(each => each.terms))
    }
  }

  expect taken.count(terms => terms is :waiver(_)) >= 20
  expect taken.count(terms => terms is :deferral(_)) >= 20
  expect taken.count(terms => terms is :extension(_)) >= 20
  expect taken.count(terms => terms is :withdrawal(_)) >= 20
}

test "the runs include notices that take their last day from an earlier one's extension" {
  var inherited = 0
  for seed in 0..600 {
    book = run_both(u64(seed))
    right = book.rights["R"]
    inherited += right.calendar.make_ups.count(make_up => {
      terms = Terms.extension(Extension { last_day: make_up.last_day })
      right.concessions.any(
        concession => concession.date < make_up.noticed and concession.terms == terms
      )
    })
  }

  expect inherited >= 10
}
