// The agency's tables of hoses, nozzles and pumps. The types refuse a file whose figures can't be
// right, so the server never starts with one.
import json { Json }
import ./units { Feet, Gpm, Length, Psi }

pub type TablePsi = Psi where 0 <= it <= 10_000
pub type TableGpm = Gpm where 0 <= it <= 10_000
pub type SectionFeet = Feet where 25 <= it <= 10_000

pub data Row { gpm: TableGpm, psi: TablePsi }

// The flows rise from row to row, and the pressures never fall.
fn is_rising(rows: [Row]) -> Bool {
  every i in 1..rows.size {
    rows[i - 1].gpm < rows[i].gpm and rows[i - 1].psi <= rows[i].psi
  }
}

// The flows rise from row to row, and the pressures never do.
fn is_falling(rows: [Row]) -> Bool {
  every i in 1..rows.size {
    rows[i - 1].gpm < rows[i].gpm and rows[i - 1].psi >= rows[i].psi
  }
}

pub type FrictionRows = List<Row>
  where it.size > 0 and is_rising(it), "needs rows in which gpm rises and psi never falls"

pub type CapacityRows = List<Row>
  where it.size > 0 and is_falling(it), "needs rows in which gpm rises and psi never does"

pub data Hose {
  rated_psi: TablePsi,
  section_feet: SectionFeet,  // from one coupling to the next
  friction_per_100_feet: FrictionRows,
}

// A nozzle needs `psi`, and then flows `gpm`.
pub data Nozzle { gpm: TableGpm, psi: TablePsi }
  where gpm > 0 and psi > 0, "needs a gpm and a psi above 0"

pub data Pump {
  min_intake_psi: TablePsi,  // what it needs from the hose, when another pump feeds it
  capacity: CapacityRows,    // the most pressure that it can add at each flow
}

// Each piece of equipment is listed under the name that requests use for it.
pub data Tables is Json {
  hoses: Map<Text, Hose>,
  nozzles: Map<Text, Nozzle>,
  pumps: Map<Text, Pump>,
}

// `psi` is the figure of the first row that reaches this flow, or lies between it and the one
// before.
pub spec fn agrees_with(rows: [Row], gpm: Int, psi: Psi) -> Bool {
  every at, row in rows {
    if row.gpm >= gpm and every earlier in rows[..at] { earlier.gpm < gpm } {
      if at == 0 or row.gpm == gpm {
        psi == row.psi
      } else {
        rows[at - 1].psi <= psi <= row.psi or row.psi <= psi <= rows[at - 1].psi
      }
    }
  }
}

// Reads a table at a flow, along a straight line between the rows on either side. A flow below the
// first row reads as that row. Past the last row there's no answer, since it would be a guess.
fn read_at(rows: [Row], gpm: Gpm) -> TablePsi? {
  claim (result is none) == every row in rows { row.gpm < gpm }
  claim if result is some(psi) { agrees_with(rows, gpm, psi) }

  at = try rows.find_where(row => row.gpm >= gpm)
  after = rows[at]
  if at == 0 { return after.psi }
  before = rows[at - 1]

  // The division rounds toward the later row, which has more friction or less capacity.
  step = (before.psi.units - after.psi.units) * (after.gpm - gpm) / (after.gpm - before.gpm)
  after.psi + Psi.units(step)
}

// The pressure that a length of this hose loses, rounded up. None if the flow is past its table.
pub fn Hose.friction(self, length: Length, gpm: Gpm) -> Psi? {
  claim if result is some(loss) { loss >= 0 }
  claim (result is none) == (gpm != 0 and every row in @friction_per_100_feet { row.gpm < gpm })

  if gpm == 0 { return 0 }
  per_100_feet = try read_at(@friction_per_100_feet, gpm)
  Psi.units((per_100_feet.units * length).ceil_div(100))
}

// The most pressure that this pump can add at a flow. None if the flow is past its table.
pub fn Pump.capacity_at(self, gpm: Gpm) -> Psi? {
  claim (result is none) == every row in @capacity { row.gpm < gpm }
  claim if result is some(psi) { agrees_with(@capacity, gpm, psi) }

  try read_at(@capacity, gpm)
}
