// Shares the flow between the first pump and one beside it.
import ./flow { Flow }
import ./safety { can_supply, supply }
import ./units { Gpm }

// No other share lets the pumps at the water give more pressure.
pub spec fn is_best_share(flow: Flow, share: Gpm) -> Bool {
  every other: Gpm, units: Int {
    if can_supply(flow, other, units) { can_supply(flow, share, units) }
  }
}

// The share that gives the most pressure, and of equals the least. It may be none, or all.
pub fn best_share(flow: Flow) -> Gpm {
  claim is_best_share(flow, result)

  twin = flow.layout.twin else return 0
  var best = 0, most = supply(flow, 0)
  for share in 1..=flow.gpm[0] {
    invariant every units: Int {
      can_supply(flow, best, units) == (most is some(psi) and units <= psi.units)
    }

    invariant every other: Gpm, units: Int {
      if other < share and can_supply(flow, other, units) { can_supply(flow, best, units) }
    }

    if twin.model.capacity_at(share) is none { break }
    psi = supply(flow, share) else continue
    if most is some(rival) and rival >= psi { continue }
    best = share
    most = psi
  }

  best
}
