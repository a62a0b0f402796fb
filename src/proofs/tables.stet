// What any reading of a table has to get right, and the lemmas that tables.stet uses.
part of tables

// The agency's own rows come back as they were written.
pub proof fn listed_friction_is_kept(hose: Hose, row: Row) {
  require hose.friction_per_100_feet.has(row), row.gpm > 0
  claim hose.friction(100, row.gpm) == row.psi
}

pub proof fn listed_capacity_is_kept(pump: Pump, row: Row) {
  require pump.capacity.has(row)
  claim pump.capacity_at(row.gpm) == row.psi
}

// A heavier flow never looks easier, in a hose or for a pump.
pub proof fn more_flow_loses_more(hose: Hose, low: Gpm, high: Gpm) {
  require 0 <= low <= high
  claim if hose.friction(100, high) is some(more) {
    hose.friction(100, low) is some(less) and less <= more
  }

  rows = hose.friction_per_100_feet
  if not is_past(rows, high) { rising_readings(rows, low, high) }
}

proof fn rising_readings(rows: [Row], low: Int, high: Int) {
  require is_rising(rows), low <= high, not is_past(rows, high)
  claim exact_reading(rows, low).rounded_up() <= exact_reading(rows, high).rounded_up()

  low_at = rows.find_where(row => row.gpm >= low) else return
  high_at = rows.find_where(row => row.gpm >= high) else return
  if low_at < high_at {
    lies_between_rows(rows, low, low_at)
    lies_between_rows(rows, high, high_at)
    prove rows[low_at].psi <= rows[high_at - 1].psi
  } else {
    prove low_at == high_at
    prove exact_reading(rows, low).under == exact_reading(rows, high).under
    prove exact_reading(rows, low).over <= exact_reading(rows, high).over
  }
}

pub proof fn more_flow_gets_less_pressure(pump: Pump, low: Gpm, high: Gpm) {
  require low <= high
  claim if pump.capacity_at(high) is some(less) {
    pump.capacity_at(low) is some(more) and less <= more
  }
}

proof fn lies_between_rows(rows: [Row], gpm: Int, at: Int) {
  require is_rising(rows), rows.find_where(row => row.gpm >= gpm) is some(found) and found == at

  spec exact = exact_reading(rows, gpm)
  claim rows[max(at - 1, 0)].psi.units <= exact.rounded_up() <= rows[at].psi.units

  if at > 0 {
    prove rows[at - 1].psi.units * exact.under <= exact.over <= rows[at].psi.units * exact.under
    rounds_within(exact, rows[at - 1].psi.units, rows[at].psi.units)
  }
}

proof fn rounds_within(exact: Fraction, low: Int, high: Int) {
  require exact.under > 0, low * exact.under <= exact.over <= high * exact.under
  claim low <= exact.rounded_up() <= high
}

proof fn rounding_twice(exact: Fraction, per_100_feet: Int, length: Int, loss: Int) {
  require exact.under > 0, length >= 0
  require per_100_feet * exact.under >= exact.over, loss * 100 >= per_100_feet * length
  claim loss * 100 * exact.under >= exact.over * length
}
