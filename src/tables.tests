import ./samples { sample_tables, tables_json }

test "the sample tables are read" {
  tables = sample_tables()
  expect tables.hoses.keys() == ["0.75", "1", "1.5", "2.5"]
  expect tables.nozzles.get("fog-20") == Nozzle { gpm: 20, psi: 100 }
  expect tables.pumps.get("mini")?.min_intake_psi == 10
}

test "tables with a figure that can't be right are refused" {
  (right, wrong) = each(
    (`"gpm": 10, "psi": 11 `, `"gpm": 5, "psi": 11 `),
    (`"gpm": 10, "psi": 11 `, `"gpm": 10, "psi": 1.1 `),
    (`"gpm": 20, "psi": 310`, `"gpm": 20, "psi": 3100`),
    (`"gpm": 5, "psi": 30`, `"gpm": 0, "psi": 30`),
    (`"rated_psi": 200`, `"rated_psi": -200`),
    (`"section_feet": 50`, `"section_feet": 0`),
    (`"min_intake_psi": 10,`, ""),
    (`"psi": 2.8 `, `"psi": 2.8004 `),
    (`"gpm": 5, "psi": 30`, `"gpm": 5.5, "psi": 30`),
    (`"gpm": 5, "psi": 30`, `"gpm": 5, "psi": 0`),
    (`{ "gpm": 5, "psi": 2.8 }, { "gpm": 10, "psi": 11 }, { "gpm": 15, "psi": 24.8 }`, ""),
  )
  expect json.decode_strict<Tables>(tables_json.replace(right, wrong)) fails json.Error { .. }
}

test "friction is read from the table, and never from past its end" {
  rows: FrictionRows = [Row { gpm: 10, psi: 2 }, Row { gpm: 13, psi: 3 }, Row { gpm: 20, psi: 10 }]
  hose = Hose { rated_psi: 300, section_feet: 100, friction_per_100_feet: rows }
  expect hose.friction(100, 0) == 0
  expect hose.friction(100, 1) == 2
  expect hose.friction(250, 13) == 7.5
  expect hose.friction(100, 15) == 5
  expect hose.friction(100, 20) == 10
  expect hose.friction(100, 21) is none

  // A third of the way from 2 to 3, rounded up.
  expect hose.friction(100, 11) == 2.334
  expect hose.friction(1, 11) == 0.024
}

test "capacity is read from the table, rounded down, and never from past its end" {
  pump = Pump { min_intake_psi: 0, capacity: [Row { gpm: 10, psi: 90 }, Row { gpm: 13, psi: 89 }] }
  expect pump.capacity_at(1) == 90
  expect pump.capacity_at(11) == 89.666
  expect pump.capacity_at(13) == 89
  expect pump.capacity_at(14) is none
}
