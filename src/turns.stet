// The clinics that are waiting for a vial, with the fewest days of supply first.
import ./goods { Count, Vials }

// `at` is the clinic's position among the clinics.
pub data Turn { doses: Count, doses_needed: Count, need: Vials, at: Size } where doses_needed > 0

// Days of supply are doses / doses_needed, times the days covered. They're compared without
// dividing, so nothing is rounded. A tie goes to the greater need, and then to the earlier clinic.
fn is_ahead(a: Turn, b: Turn) -> Bool {
  (a_days, b_days) = (a.doses * b.doses_needed, b.doses * a.doses_needed)
  if a_days != b_days { return a_days < b_days }
  if a.need != b.need { a.need > b.need } else { a.at < b.at }
}

proof fn turns_are_ordered(turns: [Turn]) { claim is_strict_weak_order(turns, is_ahead) }

pub type Queue { heap: Heap<Turn> }
  claim is_heap(@heap.items(), is_ahead)
  claim every turn in @heap.items() { @heap.items().count_of(turn) == 1 }

pub spec fn Queue.has(self, turn: Turn) -> Bool { @heap.items().has(turn) }

pub fn Queue.new() -> Queue {
  claim every turn: Turn { not result.has(turn) }

  Queue { heap: Heap<Turn>() }
}

pub fn Queue.add(edit self, turn: Turn) {
  proved require not @has(turn)
  claim every other: Turn { @has(other) == ((old self).has(other) or other == turn) }

  @heap.push(turn, is_ahead)
}

pub fn Queue.take_first(edit self) -> Turn? {
  claim every turn: Turn { @has(turn) == ((old self).has(turn) and result != turn) }
  claim if result is some(first) { (old self).has(first) }
  claim every turn: Turn {
    if (old self).has(turn) {
      result is some(first) and first.doses * turn.doses_needed <= turn.doses * first.doses_needed
    }
  }

  // The heap only yields the first turn if this holds.
  proof turns_are_ordered(@heap.items())
  @heap.pop(is_ahead)
}
