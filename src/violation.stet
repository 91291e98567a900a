// What can be wrong on one leg. In JSON, the field "kind" names the case.
import json { Json }
import ./ship { Name, Slot }

pub type Violation = no_such_slot(InSlot) | slot_taken(Clash) | unsupported(InSlot)
pub Violation is Json { tag = :member("kind") }

// `slot` is the end of the container that's at fault.
pub data InSlot { container: Name, slot: Slot }

pub data Clash { container: Name, other: Name, slot: Slot }
