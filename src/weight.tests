import ./samples { layout_of, placed }

// Two branches leave a wye, and one of them climbs in two steps.
fn fork() -> Layout {
  layout_of([
    "PLAN 1 portable",
    "hose pump wye 1.5 1000 0",
    "hose wye knob 1.5 1000 100",
    "hose wye bench 1.5 1000 200",
    "hose bench ridge 1.5 1000 600",
    "nozzle knob tip-10 open",
    "nozzle ridge tip-10 open",
  ])
}

fn tops_in_feet(layout: Layout) -> List<Int> { water_tops(layout).map(top => top.units / 434) }

test "with no valve, every hose bears the water from the highest point" {
  expect tops_in_feet(fork()) == [600, 600, 600, 600, 600]
}

test "each valve keeps the water beyond it off the hoses before it" {
  layout = fork().with_relay(1, placed("a", "mini")).with_relay(3, placed("b", "mini"))
  expect tops_in_feet(layout) == [0, 0, 200, 200, 600]
}

test "water passes forward through a valve, but not from behind one to behind another" {
  one = fork().split(2, 0, placed("a", "mini"))
  expect tops_in_feet(one) == [600, 600, 600, 600, 600, 600]
  expect tops_in_feet(one.split(4, 0, placed("b", "mini"))) == [0, 0, 0, 100, 0, 600, 600]
}
