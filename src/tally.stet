// How many close pairs a search has found on each leg. If every box broke a rule with every other,
// there would be a billion, so a leg is full once it has more than a report can list.
import ./violation { max_listed }
import ./voyage { PortNumber, max_ports }

pub type Tally {
  pub readonly counts: [Int; max_ports] = [0; max_ports],

  // For each leg, how many in a row are full, starting with that one.
  full_ahead: [Int; max_ports] = [0; max_ports],
}
  claim every start in 0..max_ports {
    every leg in start..max_ports {
      if leg < start + @full_ahead[start] { @counts[leg] > max_listed }
    }
  }

pub fn Tally.new() -> Tally { Tally {} }

// Whether any leg between these ports isn't full. It's asked of every close pair, so it has no
// loop.
pub fn Tally.has_room(self, start_port: PortNumber, end_port: PortNumber) -> Bool {
  claim result or every leg in start_port..end_port { @counts[leg] > max_listed }

  @full_ahead[start_port] < end_port - start_port
}

// Counts a pair that's aboard between these ports.
pub fn Tally.add(edit self, start_port: PortNumber, end_port: PortNumber) {
  claim every leg in 0..max_ports {
    @counts[leg] == (old self).counts[leg] + Int(start_port <= leg < end_port)
  }

  for leg in start_port..end_port { @counts[leg] += 1 }

  var run = 0
  for leg in reverse 0..max_ports {
    run = if @counts[leg] > max_listed { run + 1 } else { 0 }
    @full_ahead[leg] = run
  }
}
