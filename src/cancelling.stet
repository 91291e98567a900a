// Taking containers out of a voyage, by their ids.
import json { Json }
import ./input { invalid }
import ./voyage { Voyage, max_containers }

// An id is any text, and not a Name, so that a refusal names the first bad one whatever its fault.
pub data CancelForm is Json { ids: List<Text> }

pub spec fn CancelForm.makes_sense_for(self, voyage: Voyage) -> Bool {
  1 <= @ids.size <= 50_000 and @ids.all_distinct(id => id) and every id in @ids {
    any container in voyage.containers { container.id == id }
  }
}

// `rest` has the voyage's ports, and just the containers that aren't named, whole and in order.
pub spec fn CancelForm.leaves(self, voyage: Voyage, rest: Voyage) -> Bool {
  rest.ports == voyage.ports
    and rest.containers == voyage.containers.filter(it => not @ids.has(it.id))
}

// The voyage without these containers. Those that are left may have lost their support.
pub fn CancelForm.remainder_of(self, voyage: Voyage) -> Voyage {
  claim succeeds == @makes_sense_for(voyage)
  claim if succeeds { @leaves(voyage, result) }

  if @ids.is_empty() or @ids.size > max_containers {
    fail invalid("ids", "must have 1 to 50,000 ids")
  }

  planned = Set.of(voyage.containers.map(it => it.id))
  var cancelled = Set<Text>()
  for at, id in @ids {
    if not planned.has(id) { fail invalid("ids[{at}]", "isn't a container in this plan") }
    if cancelled.has(id) { fail invalid("ids[{at}]", "repeats an id") }
    cancelled.add(id)
  }

  Voyage {
    ports: voyage.ports,
    containers: voyage.containers.filter(it => not cancelled.has(it.id)),
  }
}

// Changes to the store are made one after another, and the later of two cancellations neither
// brings back what the earlier took out nor loses a container that neither names.
pub proof fn nothing_comes_back(
  earlier: CancelForm,
  later: CancelForm,
  first: Voyage,
  between: Voyage,
  last: Voyage,
) {
  require earlier.leaves(first, between), later.leaves(between, last)
  claim every it in last.containers { not earlier.ids.has(it.id) and not later.ids.has(it.id) }
  claim every it in first.containers {
    last.containers.has(it) or earlier.ids.has(it.id) or later.ids.has(it.id)
  }
}
