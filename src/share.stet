// Shares the flow between the first pump and one beside it.
import ./flow { Flow }
import ./units { Gpm, Psi }

// The most pressure that the pumps at the water can give, if one beside the first takes `share`.
// None if there's no such pump to take it, or a flow is past its pump's table.
pub fn supply(flow: Flow, share: Gpm) -> Psi? {
  first = try flow.layout.pump.capacity_at(flow.gpm[0] - share)
  if share == 0 { return first }
  twin = try flow.layout.twin
  min(first, try twin.model.capacity_at(share))
}

// The share that gives the most pressure, and of equals the least. It may be none, but never all.
pub fn best_share(flow: Flow) -> Gpm {
  twin = flow.layout.twin else return 0
  var best = 0, most = supply(flow, 0)
  for share in 1..flow.gpm[0] {
    if twin.model.capacity_at(share) is none { break }
    psi = supply(flow, share) else continue
    if most is some(rival) and rival >= psi { continue }
    best = share
    most = psi
  }

  best
}
