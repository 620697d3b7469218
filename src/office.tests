// Compares the library with an office that has one of model.tests' clerks for each right. Its
// rights compete for a few territories, which are granted again when they're lost.
import random
import ./book { Appointment, Book }
import ./event { Event, Grant }
import ./model { Clerk, Step, expect_agreement, on_day }
import ./territory { Territory }

pub table Market | country: Str | product_line: Str | other_spelling: Str {
  vn_skin        | "VN"         | "skincare"        | "Skin Care"
  vn_sun         | "VN"         | "suncare"         | "sun-care"
  th_skin        | "TH"         | "skincare"        | "SKIN_CARE"
}

pub data Desk { market: Market, product_line: Text, clerk: Clerk }

// Rights are named by the positions of their desks.
pub type Act = grant(Desk) | enter(desk: Int, step: Step)

pub data Office { day: Int = 0, desks: List<Desk> = [] }

// The ids count down, so that their own order isn't that of the grants.
pub fn right_id(desk: Int) -> Text { "R{999 - desk}" }

pub fn Office.close_day(edit self) {
  for edit desk in @desks { desk.clerk.close_day() }
  @day += 1
}

// Returns false if the act has to be refused.
pub fn Office.enter(edit self, act: Act) -> Bool {
  match act {
    :grant(desk) => {
      if @appointment(desk.market) is :blocked(_) { return false }
      @desks.push(desk)
      true
    }
    :enter(at, step) => @desks[at].clerk.enter(step)
  }
}

pub fn Office.appointment(self, market: Market) -> Appointment {
  at = @desks.find_last_where(desk => desk.market == market) else return :never_granted
  if @desks[at].clerk.is_exclusive() { :blocked(right_id(at)) } else { :allowed(right_id(at)) }
}

// Mostly names a right that's still exclusive, so that several can be lost in one run.
pub fn Office.draw_act(self, edit rng: random.Rng) -> Act {
  market = Market.all[rng.below(Market.all.size)]
  latest = @desks.find_last_where(desk => desk.market == market)
  if latest is some(last) and rng.below(12) > 0 {
    at = if rng.below(6) == 0 { rng.below(@desks.size) } else { last }
    return :enter(at, @desks[at].clerk.draw_step(edit rng))
  }

  product_line = if rng.below(2) == 0 { market.product_line } else { market.other_spelling }
  :grant(Desk { market, product_line, clerk: Clerk { make_up_days: 1 + rng.below(5), day: @day } })
}

// Returns the id of the act's right, and its event.
fn Office.entry_for(self, act: Act) -> (Text, Event) {
  match act {
    :grant(desk) => (
      right_id(@desks.size),
      :grant(Grant {
        distributor: "D{@desks.size}",
        country: desk.market.country,
        product_line: desk.product_line,
        make_up_days: desk.clerk.make_up_days,
      }),
    )
    :enter(at, step) => (right_id(at), @desks[at].clerk.event_for(step))
  }
}

pub fn expect_same_answers(book: Book, office: Office) {
  expect book.today == on_day(office.day)
  expect book.rights.keys() == List.filled_by(office.desks.size, at => right_id(at))
  for at, desk in office.desks { expect_agreement(book.rights[right_id(at)], desk.clerk) }
  for market in Market.all {
    expect book.appointment(Territory(market.country, market.product_line))
      == office.appointment(market)
  }
}

// Returns the office that the run ends with.
fn run_both(seed: u64) -> Office {
  var rng = random.new(seed), office = Office {}, book = Book.new(on_day(0))
  for _ in 0..300 {
    if rng.below(8) == 0 {
      for _ in 0..=rng.below(3) { office.close_day() }
      book.advance_to(on_day(office.day))
    } else {
      act = office.draw_act(edit rng)
      (id, event) = office.entry_for(act)
      var is_recorded = true
      book.record(id, event) catch _ { is_recorded = false }
      expect is_recorded == office.enter(act)
    }

    expect_same_answers(book, office)
  }

  office
}

test "the book agrees with the office after every step" (seed: u64) { _ = run_both(seed) }

test "the runs include territories that are granted again, and lost again" {
  var granted_again = 0, lost_again = 0
  for seed in 0..40 {
    desks = run_both(u64(seed)).desks
    for market in Market.all {
      if desks.count(desk => desk.market == market) > 1 { granted_again += 1 }
      if desks.count(desk => desk.market == market and not desk.clerk.is_exclusive()) > 1 {
        lost_again += 1
      }
    }
  }

  expect granted_again >= 40 and lost_again >= 10
}
