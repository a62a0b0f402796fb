// What each open nozzle gets, and which is the weakest.
part of plan

// How much more than its rated pressure the open nozzle at a point gets, which the crew gates off.
// None if no nozzle is open there.
pub fn Plan.surplus(self, at: Size) -> Psi? {
  claim result?.units == excess(self, at)

  nozzle = try @flow.layout.points[at].open_nozzle
  @flowing[at] - nozzle.psi
}

// The same in thousandths of a psi, for claims.
spec fn excess(plan: Plan, at: Int) -> Int? {
  nozzle = try plan.flow.layout.points.get(at)?.open_nozzle
  psi = try plan.flowing.get(at)
  psi.units - nozzle.psi.units
}

// Of the points before `end`, none has a weaker open nozzle, and no earlier one has one as weak.
spec fn is_weakest(plan: Plan, weakest: Int, end: Int) -> Bool {
  least = excess(plan, weakest) else return false
  weakest < end and every at in 0..end {
    if excess(plan, at) is some(other) { least < other or (least == other and weakest <= at) }
  }
}

// The point of the open nozzle that would be the first to fall short.
pub fn Plan.weakest_nozzle(self) -> Size? {
  claim if result is some(weakest) {
    is_weakest(self, weakest, @flowing.size)
  } else {
    every point in @flow.layout.points { point.open_nozzle is none }
  }

  var weakest: (Size, Psi)? = none
  for at in 0..@flowing.size {
    invariant if weakest is some((point, least)) {
      is_weakest(self, point, at) and excess(self, point) == least.units
    } else {
      every each in 0..at { @flow.layout.points[each].open_nozzle is none }
    }

    surplus = @surplus(at) else continue
    if weakest is some((_, least)) and least <= surplus { continue }
    weakest = (at, surplus)
  }

  weakest?.0
}
