import ./layout { Placed }
import ./plan { Duty }
import ./samples { flow_of, layout_of, placed }

// 10 gpm over a ridge or through a gully. Each stretch loses 25 psi, and is rated for 300.
fn two_stretches(pump: Str, middle: Int, end: Int, setting: Size) -> Plan {
  flow = flow_of([
    "PLAN 1 {pump}",
    "hose pump middle 1 1000 {middle}",
    "hose middle end 1 1000 {end}",
    "nozzle end tip-10 open",
  ])
  Plan(flow, Pumping { setting })
}

fn Plan.is_safe(self) -> Bool { Safe.of(self) is not none }

test "pressure is lost to friction and to height, and only to height when nothing flows" {
  plan = two_stretches("portable", 100, -100, 150)
  expect plan.flowing == [150, 81.6, 143.4]
  expect plan.standing == [150, 106.6, 193.4]
}

test "a nozzle may get exactly its rated pressure, but no less" {
  expect two_stretches("portable", 0, 0, 100).is_safe()
  expect not two_stretches("portable", 0, 0, 99).is_safe()
}

test "the water has to get over a ridge, however low the nozzle is" {
  expect two_stretches("portable", 500, 0, 242).is_safe()
  expect not two_stretches("portable", 500, 0, 241).is_safe()
}

test "a hose may reach its rating, but not pass it" {
  expect two_stretches("portable", 0, 0, 300).is_safe()
  expect not two_stretches("portable", 10, 10, 301).is_safe()
}

test "a hose in a gully has to hold once the nozzle is shut" {
  plan = two_stretches("portable", -500, 0, 100)
  expect plan.flowing[1] == 292 and plan.standing[1] == 317
  expect not plan.is_safe()
}

test "a pump may give all that its table lists, but no more" {
  expect two_stretches("mini", 0, 0, 110).is_safe()
  expect not two_stretches("mini", 0, 0, 111).is_safe()
}

// The same plan with a relay at the middle, of the first pump's model.
fn Plan.with_relay(self, setting: Size) -> Plan {
  relay = Frozen.of(Placed { name: "relay", model: @flow.layout.pump })
  flow = Flow.through(@flow.layout.with_relay(1, relay)) catch _ { panic("no flow changes") }
  Plan(flow, Pumping { ..@pumping, relays: [0, setting] })
}

test "a relay raises the pressure beyond it to its setting" {
  plan = two_stretches("portable", 400, 800, 220).with_relay(250)
  expect plan.flowing == [220, 21.4, 51.4]
  expect plan.standing == [220, 46.4, 76.4]
  expect plan.duty_of("relay") == Duty { setting: 250, gpm: 10, added: 228.6, capacity: 335 }
  expect plan.is_safe()
}

test "a relay needs pressure at its intake, and may add only what its table lists" {
  expect two_stretches("mini", 0, 0, 35).with_relay(120).is_safe()
  expect not two_stretches("mini", 0, 0, 35).with_relay(121).is_safe()
  expect not two_stretches("mini", 0, 0, 34).with_relay(100).is_safe()
}

test "a relay mustn't burst the hose that leaves it" {
  expect two_stretches("portable", 400, 800, 220).with_relay(300).is_safe()
  expect not two_stretches("portable", 400, 800, 220).with_relay(301).is_safe()
}

test "a relay with a low setting doesn't shield the hose below it" {
  plan = two_stretches("portable", -400, -800, 0).with_relay(0)
  expect plan.standing[2] == 347.2
  expect not plan.is_safe()
}

// Three level stretches, which each lose 25 psi, with a small pump at the end of the first two.
fn two_relays(first: Size, second: Size, third: Size) -> Plan {
  layout = layout_of([
    "PLAN 1 mini",
    "hose pump a 1 1000 0",
    "hose a b 1 1000 0",
    "hose b end 1 1000 0",
    "nozzle end tip-10 open",
  ])
  both = layout.with_relay(1, placed("low", "mini")).with_relay(2, placed("high", "mini"))
  flow = Flow.through(both) catch _ { panic("the flow is within the tables") }
  Plan(flow, Pumping { setting: first, relays: [0, second, third] })
}

test "each of several relays has to be fed, and to keep within its table" {
  expect two_relays(35, 35, 120).is_safe()
  expect not two_relays(34, 35, 75).is_safe()
  expect not two_relays(35, 34, 75).is_safe()
  expect not two_relays(35, 121, 75).is_safe()
  expect not two_relays(35, 35, 121).is_safe()
}

test "a relay that's set to 0 passes on what reaches it, which has to feed the next" {
  expect two_relays(60, 0, 75).flowing == [60, 35, 10, 50]
  expect two_relays(60, 0, 75).is_safe()
  expect not two_relays(59, 0, 75).is_safe()
}

// 242 psi leaves nothing at the ridge, where a running pump needs 20.
test "a stopped relay needs only the 0 psi that any point does, but one that's set to 1 needs more" {
  expect two_stretches("portable", 500, 0, 242).with_relay(0).is_safe()
  expect not two_stretches("portable", 500, 0, 241).with_relay(0).is_safe()
  expect not two_stretches("portable", 500, 0, 261).with_relay(1).is_safe()
  expect two_stretches("portable", 500, 0, 262).with_relay(1).is_safe()
}

test "no pressure is added, and no flow is shared, where there's no pump" {
  plan = two_stretches("portable", 0, 0, 100)
  expect not Plan(plan.flow, Pumping { setting: 100, relays: [0, 100] }).is_safe()
  expect not Plan(plan.flow, Pumping { setting: 100, share: 5 }).is_safe()
}
