// What can be wrong on one leg. In JSON, the field "kind" names the case.
import json { Json }
import ./ship { Distance, Kg, Name, Place, Slot }

// The most that one leg lists. A layout that's wrong throughout could have millions.
pub const max_listed = 1_000

pub type Violation =
  | no_such_slot(InSlot)
  | slot_taken(Clash)
  | unsupported(InSlot)
  | on_roof(InSlot)
  | overweight(Overweight)
  | no_power(InSlot)
  | too_close(TooClose)

pub Violation is Json { tag = :member("kind") }

// `slot` is the end of the container that's at fault.
pub data InSlot { container: Name, slot: Slot }

pub data Clash { container: Name, other: Name, slot: Slot }

// `kg` is rounded up, since half of a long container may end in half a kilogram.
pub data Overweight { stack: Place, kg: Int, max_kg: Kg }

pub data TooClose { container: Name, other: Name, distance: Int, required: Distance }
