// The pressure at each point of a layout, for given pump settings.
import ./flow { Flow }
import ./layout { Layout, Point, is_lift_rounded_down, is_lift_rounded_up }
import ./units { Gpm, Psi, Setting }

// How the pumps are run. One beside the first draws from the same water at the same setting, and
// takes `share` of the flow. If either has no flow, it's left stopped. `relays` has the setting of
// the pump in the line at each point.
pub data Pumping { setting: Setting, share: Gpm = 0, relays: List<Setting> = [] }

// It's 0 where there's no pump in the line, or one that adds nothing.
pub fn Pumping.relay_setting(self, at: Int) -> Setting { @relays.get(at) else 0 }

// The pressure that leaves a point. A relay raises it to its setting, but can't lower it.
pub spec fn sent_on(pumping: Pumping, at: Int, arriving: Psi) -> Psi {
  setting = pumping.relay_setting(at)
  if setting > 0 and arriving.units < setting * 1000 { Psi.units(setting * 1000) } else { arriving }
}

pub fn Pumping.leaving(self, at: Size, arriving: Psi) -> Psi {
  claim result == sent_on(self, at, arriving)

  setting = @relay_setting(at)
  if setting > 0 { max(arriving, Psi(setting)) } else { arriving }
}

// What the stretch that feeds each point takes from the pressure, while the open nozzles flow. The
// nozzles and the pumps are judged by it, so it's rounded up.
pub fn flowing_drops(flow: Flow) -> List<Psi> {
  claim every at, point in flow.layout.points {
    if point.feed is some(feed) {
      is_lift_rounded_up(feed.slope, feed.length, result[at].units - flow.friction[at].units)
    }
  }

  points = flow.layout.points
  List.filled_by(points.size, at => flow.friction[at] + (points[at].feed?.most_lift() else 0))
}

// The same once they're all shut. The hoses are judged by it, so it's rounded down.
pub fn standing_drops(layout: Layout) -> List<Psi> {
  claim every at, point in layout.points {
    if point.feed is some(feed) {
      is_lift_rounded_down(feed.slope, feed.length, result[at].units)
    }
  }

  layout.points.map(point => point.feed?.least_lift() else 0)
}

// `psi` has the pressure that arrives at each point, when each stretch takes its drop.
pub spec fn are_pressures(layout: Layout, drops: [Psi], pumping: Pumping, psi: [Psi]) -> Bool {
  points = layout.points
  drops.size == points.size and psi.size == points.size and every at, point in points {
    if point.feed is some(feed) {
      psi[at] == sent_on(pumping, feed.from, psi[feed.from]) - drops[at]
    } else {
      psi[at].units == pumping.setting * 1000
    }
  }
}

pub fn pressures(layout: Layout, drops: [Psi], pumping: Pumping) -> List<Psi> {
  require drops.size == layout.points.size
  claim are_pressures(layout, drops, pumping, result)

  var psi = List<Psi>()
  for at, point in layout.points {
    if point.feed is some(feed) {
      psi.push(pumping.leaving(feed.from, psi[feed.from]) - drops[at])
    } else {
      psi.push(Psi(pumping.setting))
    }
  }

  psi
}
