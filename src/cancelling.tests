import error
import ./samples { container_of, short, voyage_of, voyage_with }

test "the other containers keep their order and restows, whatever the order of the ids" {
  (d, b) = (container_of(short("D", 4, 1), [(1, 4, 2)]), container_of(short("B", 2, 1)))
  (c, a) = (container_of(short("C", 3, 1), [(1, 3, 2)]), container_of(short("A", 1, 1)))
  ids: List<Text> = if each(true, false) { ["A", "C"] } else { ["C", "A"] }
  expect CancelForm { ids }.remainder_of(voyage_with([d, c, b, a])) == voyage_with([d, b])
}

// The field that these ids are refused for, or none if they can be cancelled.
fn bad_field(take ids: List<Text>, voyage: Voyage) -> Text? {
  _ = CancelForm { ids }.remainder_of(voyage) catch e { return copy error.field_of(e) }
  none
}

test "a refusal names the first id that isn't in the voyage or is repeated" {
  voyage = voyage_of([short("A", 1, 1), short("B", 2, 1)])
  for stranger in ["Z", "a", "A ", "", "A".repeat(65)] {
    expect bad_field([stranger, "A", "A", ""], voyage) == "ids[0]"
    expect bad_field(["B", stranger, "B"], voyage) == "ids[1]"
    expect bad_field(["A", "B", "A", stranger], voyage) == "ids[2]"
  }
}

test "a cancellation has 1 to 50,000 ids" {
  voyage = voyage_of(List.filled_by(50_000, i => short("{i}", 1, 1)))
  count = each(0, 1, 50_000, 50_001)
  expect bad_field(List.filled_by(count, i => "{i}"), voyage)
    == if 1 <= count <= 50_000 { none } else { some("ids") }
}
