import ./samples { sample_tables, tables_json }

test "the sample tables are read" {
  tables = sample_tables()
  expect tables.hoses.keys() == ["0.75", "1", "1.5", "2.5"]
  expect tables.nozzles.get("fog-20") == Nozzle { gpm: 20, psi: 100 }
  expect tables.pumps.get("mini")?.min_intake_psi == 10
}

test "tables with a figure that can't be right are refused" {
  (right, wrong) = each(
    (`"gpm": 10, "psi": 11 `, `"gpm": 5, "psi": 11 `),
    (`"gpm": 10, "psi": 11 `, `"gpm": 10, "psi": 1.1 `),
    (`"gpm": 20, "psi": 310`, `"gpm": 20, "psi": 3100`),
    (`"gpm": 5, "psi": 30`, `"gpm": 0, "psi": 30`),
    (`"rated_psi": 200`, `"rated_psi": -200`),
    (`"section_feet": 50`, `"section_feet": 0`),
    (`"min_intake_psi": 10,`, ""),
  )
  expect json.decode_strict<Tables>(tables_json.replace(right, wrong)) fails json.Error { .. }
}
