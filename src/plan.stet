// A layout with its pumps set, and the figures that follow. safety.stet says whether it's safe.
part plan/peaks, plan/duties, plan/nozzles

import ./flow { Flow }
import ./layout { Stretch }
import ./pressure { Pumping, are_pressures, flowing_drops, pressures, sent_on, standing_drops }
import ./tables { Pump }
import ./units { Gpm, Psi, Setting }
import ./weight { are_tops, water_tops, weighs_at_most }

pub type Plan {
  pub readonly flow: Flow,
  pub readonly pumping: Pumping,
  pub readonly flowing: List<Psi>,   // at each point, while the open nozzles flow
  pub readonly standing: List<Psi>,  // at each point, once they're all shut
  pub readonly tops: List<Psi>,      // the elevation of the water above each point's stretch
}
  claim are_pressures(@flow.layout, flowing_drops(@flow), @pumping, @flowing)
  claim are_pressures(@flow.layout, standing_drops(@flow.layout), @pumping, @standing)
  claim are_tops(@flow.layout, @tops)

pub fn Plan.new(take flow: Flow, take pumping: Pumping) -> Plan {
  claim result.flow == old flow and result.pumping == old pumping

  flowing = pressures(flow.layout, flowing_drops(flow), pumping)
  standing = pressures(flow.layout, standing_drops(flow.layout), pumping)
  tops = water_tops(flow.layout)
  Plan { flow, pumping, flowing, standing, tops }
}
