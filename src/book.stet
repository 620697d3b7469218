// All of the exporter's rights. This is where the library starts.
import time { Date }
import ./event { Event }
import ./refusal { Refusal }
import ./right { Right }
import ./territory { Territory }

// Whether another distributor may be appointed in a territory, with the id of the right that
// decides it.
pub type Appointment =
  | blocked(right: Text)
  | allowed(right: Text)  // The territory's latest right is no longer exclusive.
  | never_granted  // This is apart from `allowed`, since the product line may just be misspelled.

pub type Book { pub readonly today: Date, pub readonly rights: Map<Text, Right> = Map() }
  claim every _, right in @rights { right.today == @today }

  // No territory is exclusive to two rights.
  claim every id, right in @rights {
    every other_id, other in @rights {
      id == other_id or not (right.blocks(other.territory) and other.is_exclusive())
    }
  }

  // No right is ever dropped or replaced, and an end is final.
  claim every method {
    every id, was in old @rights {
      @rights.get(id) is some(now)
        and now.grant == was.grant
        and now.territory == was.territory
        and (was.lapse is none or now.lapse == was.lapse)
    }
  }

pub fn Book.new(today: Date) -> Book {
  claim result.today == today and result.rights.is_empty()

  Book { today }
}

// Moves to the start of a day, and closes the make-up periods that are over by then.
pub fn Book.advance_to(edit self, day: Date) {
  require @today <= day
  claim @today == day and @rights.keys() == (old @rights).keys()

  // Every right keeps its entries, and is exclusive just if it would be on its own.
  claim every id, was in old @rights { identical(@rights[id], was.advanced_to(day)) }
  claim every id, was in old @rights { @rights[id].has_the_entries_of(was) }

  // A right only ends with a make-up period that has just closed, for a target that wasn't met, and
  // while its distributor is behind overall.
  claim every id, was in old @rights {
    if @rights[id].lapse != was.lapse {
      @rights[id].lapse is some(lapse)
        and was.calendar.make_ups.last() == lapse.make_up
        and old @today <= lapse.make_up.last_day < day
        and was.misses_target_at_close(lapse.make_up)
        and was.misses_total_at_close(lapse.make_up)
    }
  }

  for _, edit right in @rights { right.advance_to(day) }
  @today = day
}

// Records something that happened to a right today, or fails with a Refusal. A right's first event
// is its grant.
pub fn Book.record(edit self, id: Str, event: Event) fails Refusal {
  claim if fails { identical(self, old self) }

  // A new right is granted just when nobody holds its territory.
  claim succeeds
    == if (old @rights).get(id) is some(was) {
      was.accepts(event)
    } else {
      event is :grant(grant) and every _, right in old @rights {
        right.territory != Territory(grant.country, grant.product_line) or right.lapse is not none
      }
    }

  // No entry ends or replaces a right, or touches another one.
  claim every each, was in old @rights {
    @rights.get(each) is some(now)
      and now.lapse == was.lapse
      and now.territory == was.territory
      and (each == id or identical(now, was))
  }

  // An accepted entry reaches its right, and only a grant adds one.
  claim if succeeds {
    if (old @rights).get(id) is some(was) {
      @rights.keys() == (old @rights).keys() and identical(@rights[id], was.with_entry(event))
    } else {
      event is :grant(grant)
        and @rights.size == (old @rights).size + 1
        and identical(@rights[id], Right.new(@today, grant))
    }
  }

  // Rights stay in the order of their grants, so a territory's last right is its latest.
  claim if succeeds and not (old @rights).has(id) {
    @rights.keys() == (old @rights).keys() + [Text(id)]
  }

  claim @today == old @today

  if edit @rights.get(id) is some(right) { return right.record(event) }
  :grant(grant) = event else fail Refusal.unknown_right(id)
  granted = Right.new(@today, grant)
  if @appointment(granted.territory) is :blocked(holder) { fail Refusal.territory_is_taken(holder) }

  @rights[id] = granted
}

pub fn Book.appointment(self, territory: Territory) -> Appointment {
  claim (result is :blocked(_))
    == any _, right in @rights { right.territory == territory and right.lapse is none }

  claim (result is :never_granted) == every _, right in @rights { right.territory != territory }

  // The right that's named holds the territory, or was the last to hold it.
  claim if result is :blocked(id) {
    @rights.get(id) is some(right) and right.territory == territory and right.lapse is none
  }

  claim if result is :allowed(id) {
    @rights.entry_list().last_where(entry => entry.value.territory == territory)?.key == id
  }

  var answer = Appointment.never_granted
  for id, right in @rights {
    if right.blocks(territory) { return :blocked(id) }
    if right.territory == territory { answer = :allowed(id) }
  }

  answer
}
