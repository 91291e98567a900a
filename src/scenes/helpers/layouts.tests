// Containers and layouts for the scenes, and what replies say about them. All are in the first row,
// on a voyage from Oslo by Kiel to Riga.
import json
import /src/ship { Bay, Name, Tier }
import /src/vacancies { Vacancy }
import /src/voyage_form { ContainerForm, RestowForm, VoyageForm }

// A short container of 10 tonnes, which sails the whole voyage.
pub fn box(take id: Name, bay: Bay, tier: Tier) -> ContainerForm {
  ContainerForm { id, length: :short, bay, row: 1, tier, kg: 10_000, from: "Oslo", to: "Riga" }
}

pub fn long_box(take id: Name, bay: Bay, tier: Tier) -> ContainerForm {
  ContainerForm { ..box(id, bay, tier), length: :long }
}

pub fn to_kiel(form: ContainerForm) -> ContainerForm { ContainerForm { ..form, to: "Kiel" } }

pub fn from_kiel(form: ContainerForm) -> ContainerForm { ContainerForm { ..form, from: "Kiel" } }

// Each restow has a port, and a bay and a tier in the first row.
pub fn restowed(form: ContainerForm, moves: [(Name, Bay, Tier)]) -> ContainerForm {
  restows = moves.map(((port, bay, tier)) => RestowForm { port, bay, row: 1, tier })
  ContainerForm { ..form, restows }
}

pub fn layout(take containers: List<ContainerForm>) -> Text {
  json.encode(VoyageForm { ports: ["Oslo", "Kiel", "Riga"], containers })
}

pub fn two_high() -> Text { layout([box("base", 1, 1), box("top", 1, 2)]) }

// The lower box leaves at Kiel, and nothing takes its place.
pub fn loses_support() -> Text { layout([to_kiel(box("base", 1, 1)), box("top", 1, 2)]) }

pub fn lone_box(moves: [(Name, Bay, Tier)]) -> Text { layout([restowed(box("A", 1, 1), moves)]) }

// This is legal on `three_bays`, but needs its outlet, 20 tonnes in bay 1 and a distance of just 2.
pub fn just_legal() -> Text {
  layout([
    ContainerForm { ..box("base", 1, 1), reefer: true, cargo: "food" },
    box("top", 1, 2),
    ContainerForm { ..box("far", 3, 1), cargo: "acid" },
  ])
}

// B stands on A, and C is alone in its bay.
pub fn three_boxes(c_bay: Bay = 3) -> List<ContainerForm> {
  [box("A", 1, 1), box("B", 1, 2), box("C", c_bay, 1)]
}

pub const extra_box = `{"length":"short","kg":10000,"from":"Oslo","to":"Riga"}`

// A violation in the first row, as a report gives it.
pub fn fault(kind: Str, container: Str, bay: Bay, tier: Tier) -> Text {
  slot = json.object().put("bay", bay).put("row", 1).put("tier", tier)
  json.object().put("kind", kind).put("container", container).object("slot", slot).finish()
}

// Slots in the first row, by bay and tier, that add no move.
pub fn free_slots(slots: [(Bay, Tier)]) -> Text {
  json.encode(slots.map(((bay, tier)) => Vacancy { bay, row: 1, tier, extra_moves: 0 }))
}
