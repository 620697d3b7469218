import time { Date }
import ./money { Money }

// Why an entry can't be recorded.
pub type Refusal =
  | unknown_right(id: Text)
  | already_granted
  | territory_is_taken(right: Text)
  | target_in_the_past
  | target_overlaps(last_day: Date)
  | id_taken(id: Text)
  | unknown_order(id: Text)
  | unknown_shipment(id: Text)
  | due_in_the_past
  | total_too_large
  | more_than_is_left(left: Money)
  | order_is_overdue(due: Date)
  | nothing_left_to_ship(order: Text)
  | order_has_shortage(short: Money, due: Date)
  | already_due_on(due: Date)
  | new_due_in_the_past
  | not_exclusive
  | unknown_period(through: Date)
  | period_not_over
  | no_shortfall
  | make_up_is_running(last_day: Date)
  | make_up_past_the_calendar
  | more_than_the_shortfall(shortfall: Money)
  | deferral_not_later
  | deferral_to_the_past(through: Date)
  | target_too_large
  | no_make_up_is_running
  | extension_not_later(last_day: Date)
  | notice_withdrawn_today

pub fn Refusal.message(self) -> Text {
  match self {
    :unknown_right(id) => "the right {id} hasn't been granted at this point"
    :already_granted => "a right with this id has already been granted"
    :territory_is_taken(right) => "the territory is still exclusive under {right}"
    :target_in_the_past => "a target can't be entered after its period has ended"
    :target_overlaps(last_day) => "there are already targets through {last_day}"
    :id_taken(id) => "the id {id} is already in use"
    :unknown_order(id) => "there is no order {id} at this point"
    :unknown_shipment(id) => "there is no shipment {id} at this point"
    :due_in_the_past => "an order can't be due before it's placed"
    :total_too_large => "the right's orders add up to more than can be counted"
    :more_than_is_left(left) => "the amount is more than the {left} that is left"
    :order_is_overdue(due) => "the order was due on {due}, so it counts as unsupplied; "
      + "if the distributor was at fault, date the cancellation no later than that"
    :nothing_left_to_ship(order) => "the order {order} has nothing left to ship"
    :order_has_shortage(short, due) =>
      "the order has a shortage of {short}, so it can't be rescheduled until after {due}"
    :already_due_on(due) => "the order is already due on {due}"
    :new_due_in_the_past => "the new due date can't be before the entry's own date"
    :not_exclusive => "the right is no longer exclusive"
    :unknown_period(through) => "no target's period ends on {through}"
    :period_not_over => "a notice can't be given until its period is over"
    :no_shortfall => "the period has no shortfall to give notice of"
    :make_up_is_running(last_day) => "another make-up period runs through {last_day}"
    :make_up_past_the_calendar => "the make-up period would end after the year 9999"
    :more_than_the_shortfall(shortfall) =>
      "the amount is more than the period's shortfall of {shortfall}"
    :deferral_not_later => "an amount can only be deferred to a later period"
    :deferral_to_the_past(through) =>
      "nothing can be deferred to the period through {through}, which is over"
    :target_too_large => "the later period's target would be more than can be counted"
    :no_make_up_is_running => "no make-up period is running"
    :extension_not_later(last_day) => "the make-up period already runs through {last_day}"
    :notice_withdrawn_today => "a fresh notice can't be given until the day after a withdrawal"
  }
}
