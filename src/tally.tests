test "there's room between two ports just if one of the legs has at most 1,000 pairs" (
  trips: List<(PortNumber, PortNumber)>,
  one_port: PortNumber,
  other_port: PortNumber,
) {
  var tally = Tally(), counts = List.filled(max_ports, 0)
  for at, (from, to) in trips.first_items(6) {
    times = [1_000, 1, 1_001][at % 3]
    for _ in 0..times { tally.add(from, to) }
    for leg in from..to { counts[leg] += times }
  }

  (start, end) = (min(one_port, other_port), max(one_port, other_port))
  expect tally.has_room(start, end) == counts[start..end].any(count => count <= 1_000)
}
