import time { Date }

// Why an entry can't be recorded.
pub type Refusal = target_in_the_past | target_overlaps(last_day: Date)

pub fn Refusal.message(self) -> Text {
  match self {
    :target_in_the_past => "a target can't be entered after its period has ended"
    :target_overlaps(last_day) => "there are already targets through {last_day}"
  }
}
