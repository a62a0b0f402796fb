// The agency's tables of hoses, nozzles and pumps. The types refuse a file whose figures can't be
// right, so the server never starts with one.
part proofs/tables

import json { Json }
import ./units { Feet, Gpm, Length, Psi }

pub type TablePsi = Psi where 0 <= it <= 10_000
pub type TableGpm = Gpm where 0 <= it <= 10_000
pub type SectionFeet = Feet where 25 <= it <= 10_000

pub data Row { gpm: TableGpm, psi: TablePsi }

// The flows rise from row to row, and the pressures never fall.
fn is_rising(rows: [Row]) -> Bool {
  every i in 1..rows.size {
    rows[i - 1].gpm < rows[i].gpm and rows[i - 1].psi <= rows[i].psi
  }
}

// The flows rise from row to row, and the pressures never do.
fn is_falling(rows: [Row]) -> Bool {
  every i in 1..rows.size {
    rows[i - 1].gpm < rows[i].gpm and rows[i - 1].psi >= rows[i].psi
  }
}

pub type FrictionRows = List<Row>
  where it.size > 0 and is_rising(it), "needs rows in which gpm rises and psi never falls"

pub type CapacityRows = List<Row>
  where it.size > 0 and is_falling(it), "needs rows in which gpm rises and psi never does"

pub data Hose {
  rated_psi: TablePsi,
  section_feet: SectionFeet,  // from one coupling to the next
  friction_per_100_feet: FrictionRows,
}

// A nozzle needs `psi`, and then flows `gpm`.
pub data Nozzle { gpm: TableGpm, psi: TablePsi }
  where gpm > 0 and psi > 0, "needs a gpm and a psi above 0"

pub data Pump {
  min_intake_psi: TablePsi,  // what it needs from the hose, when another pump feeds it
  capacity: CapacityRows,    // the most pressure that it can add at each flow
}

// Each piece of equipment is listed under the name that requests use for it.
pub data Tables is Json {
  hoses: Map<Text, Hose>,
  nozzles: Map<Text, Nozzle>,
  pumps: Map<Text, Pump>,
}

// A number of thousandths of a psi, before any rounding.
spec data Fraction { over: Int, under: Int }

// The exact figure at a flow: the first row's up to that row, and after it the average of the rows
// on either side, weighted by how near each is.
spec fn exact_reading(rows: [Row], gpm: Int) -> Fraction {
  claim result.under > 0

  at = rows.find_where(row => row.gpm >= gpm) else return Fraction { over: 0, under: 1 }
  high = rows[at]
  if at == 0 { return Fraction { over: high.psi.units, under: 1 } }
  low = rows[at - 1]
  Fraction {
    over: low.psi.units * (high.gpm - gpm) + high.psi.units * (gpm - low.gpm),
    under: high.gpm - low.gpm,
  }
}

spec fn Fraction.rounded_up(self) -> Int {
  if @under > 0 { @over.ceil_div(@under) } else { 0 }
}

spec fn Fraction.rounded_down(self) -> Int {
  if @under > 0 { @over.floor_div(@under) } else { 0 }
}

pub spec fn is_past(rows: [Row], gpm: Int) -> Bool {
  every row in rows { row.gpm < gpm }
}

// Reads a table at a flow, along a straight line between the rows on either side. A flow below the
// first row reads as that row. Past the last row there's no answer, since it would be a guess.
fn read_at(rows: [Row], gpm: Gpm) -> TablePsi? {
  claim (result is none) == is_past(rows, gpm)
  claim if result is some(psi) and is_rising(rows) {
    psi.units == exact_reading(rows, gpm).rounded_up()
  }

  claim if result is some(psi) and is_falling(rows) {
    psi.units == exact_reading(rows, gpm).rounded_down()
  }

  at = try rows.find_where(row => row.gpm >= gpm)
  after = rows[at]
  if at == 0 { return after.psi }
  before = rows[at - 1]

  // The division rounds toward the later row, which has more friction or less capacity.
  step = (before.psi.units - after.psi.units) * (after.gpm - gpm) / (after.gpm - before.gpm)
  after.psi + Psi.units(step)
}

// The pressure that a length of this hose loses, rounded up. None if the flow is past its table.
pub fn Hose.friction(self, length: Length, gpm: Gpm) -> Psi? {
  spec exact = exact_reading(@friction_per_100_feet, gpm)
  claim (result is none) == is_past(@friction_per_100_feet, gpm)
  claim if result is some(loss) { loss >= 0 }
  claim if result is some(loss) {
    loss.units == if gpm == 0 { 0 } else { (exact.rounded_up() * length).ceil_div(100) }
  }

  // Rounding never hides any friction, which would leave a nozzle short.
  claim if result is some(loss) and gpm != 0 {
    loss.units * 100 * exact.under >= exact.over * length
  }

  if gpm == 0 { return 0 }
  per_100_feet = try read_at(@friction_per_100_feet, gpm)
  units = (per_100_feet.units * length).ceil_div(100)
  proof rounding_twice(exact, per_100_feet.units, length, units)
  Psi.units(units)
}

// The most pressure that this pump can add at a flow. None if the flow is past its table.
pub fn Pump.capacity_at(self, gpm: Gpm) -> Psi? {
  spec exact = exact_reading(@capacity, gpm)
  claim (result is none) == is_past(@capacity, gpm)
  claim if result is some(psi) { psi.units == exact.rounded_down() }

  // Rounding never credits a pump with more than its table does.
  claim if result is some(psi) { psi.units * exact.under <= exact.over }

  try read_at(@capacity, gpm)
}
