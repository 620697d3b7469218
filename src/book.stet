// All of the exporter's rights. This is where the library starts.
import time { Date }
import ./refusal { Refusal }
import ./right { Event, Grant, Right }
import ./territory { Territory }

// Whether another distributor may be appointed in a territory, with the id of the right that
// decides it.
pub type Appointment =
  | blocked(right: Text)
  | allowed(right: Text)  // The territory's latest right is no longer exclusive.
  | never_granted  // This is apart from `allowed`, since the product line may just be misspelled.

pub type Book { pub readonly today: Date, pub readonly rights: Map<Text, Right> = Map() }
  claim every _, right in @rights { right.today == @today }

  // No territory is exclusive to two rights.
  claim every id, right in @rights {
    every other_id, other in @rights {
      id == other_id or not (right.blocks(other.territory) and other.is_exclusive())
    }
  }

pub fn Book.new(today: Date) -> Book { Book { today } }

// Moves to the start of a day, and closes the make-up periods that are over by then.
pub fn Book.advance_to(edit self, day: Date) {
  require @today <= day

  for _, edit right in @rights { right.advance_to(day) }
  @today = day
}

// Records something that happened to a right today, or fails with a Refusal. A right's first event
// is its grant.
pub fn Book.record(edit self, id: Str, event: Event) {
  claim if fails { identical(self, old self) }

  // No entry ends or replaces a right, or touches another one.
  claim every each, was in old @rights {
    @rights.get(each) is some(now)
      and now.lapse == was.lapse
      and now.territory == was.territory
      and (each == id or identical(now, was))
  }

  if edit @rights.get(id) is some(right) { return right.record(event) }
  :grant(grant) = event else fail Refusal.unknown_right(id)
  granted = Right.new(@today, grant)
  if @appointment(granted.territory) is :blocked(holder) { fail Refusal.territory_is_taken(holder) }

  @rights[id] = granted
}

pub fn Book.appointment(self, territory: Territory) -> Appointment {
  claim (result is :blocked(_))
    == any _, right in @rights { right.territory == territory and right.lapse is none }

  var answer = Appointment.never_granted
  for id, right in @rights {
    if right.blocks(territory) { return :blocked(id) }
    if right.territory == territory { answer = :allowed(id) }
  }

  answer
}
