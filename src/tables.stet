// The agency's tables of hoses, nozzles and pumps. The types refuse a file whose figures can't be
// right, so the server never starts with one.
import json { Json }
import ./units { Feet, Gpm, Psi }

pub type TablePsi = Psi where 0 <= it <= 10_000
pub type TableGpm = Gpm where 0 <= it <= 10_000
pub type SectionFeet = Feet where 25 <= it <= 10_000

pub data Row { gpm: TableGpm, psi: TablePsi }

// The flows rise from row to row, and the pressures never fall.
fn is_rising(rows: [Row]) -> Bool {
  every i in 1..rows.size {
    rows[i - 1].gpm < rows[i].gpm and rows[i - 1].psi <= rows[i].psi
  }
}

// The flows rise from row to row, and the pressures never do.
fn is_falling(rows: [Row]) -> Bool {
  every i in 1..rows.size {
    rows[i - 1].gpm < rows[i].gpm and rows[i - 1].psi >= rows[i].psi
  }
}

pub type FrictionRows = List<Row>
  where it.size > 0 and is_rising(it), "needs rows in which gpm rises and psi never falls"

pub type CapacityRows = List<Row>
  where it.size > 0 and is_falling(it), "needs rows in which gpm rises and psi never does"

pub data Hose {
  rated_psi: TablePsi,
  section_feet: SectionFeet,  // from one coupling to the next
  friction_per_100_feet: FrictionRows,
}

// A nozzle needs `psi`, and then flows `gpm`.
pub data Nozzle { gpm: TableGpm, psi: TablePsi }
  where gpm > 0 and psi > 0, "needs a gpm and a psi above 0"

pub data Pump {
  min_intake_psi: TablePsi,  // what it needs from the hose, when another pump feeds it
  capacity: CapacityRows,    // the most pressure that it can add at each flow
}

// Each piece of equipment is listed under the name that requests use for it.
pub data Tables is Json {
  hoses: Map<Text, Hose>,
  nozzles: Map<Text, Nozzle>,
  pumps: Map<Text, Pump>,
}
