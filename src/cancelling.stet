// Taking containers out of a voyage, by their ids.
import json { Json }
import ./input { invalid }
import ./voyage { Voyage, max_containers }

// An id is any text, and not a Name, so that a refusal names the first bad one whatever its fault.
pub data CancelForm is Json { ids: List<Text> }

// The voyage without these containers. Those that are left may have lost their support.
pub fn CancelForm.remainder_of(self, voyage: Voyage) -> Voyage {
  if @ids.is_empty() or @ids.size > max_containers {
    fail invalid("ids", "must have 1 to 50,000 ids")
  }

  planned = Set.of(voyage.containers.map(it => it.id))
  var cancelled = Set<Text>()
  for at, id in @ids {
    if not planned.has(id) { fail invalid("ids[{at}]", "isn't a container in this plan") }
    if cancelled.has(id) { fail invalid("ids[{at}]", "repeats an id") }
    cancelled.add(id)
  }

  Voyage {
    ports: voyage.ports,
    containers: voyage.containers.filter(it => not cancelled.has(it.id)),
  }
}
