// What each pump is asked to do.
part of plan

// What a pump is asked to do, and the most pressure that it can add at that flow.
pub data Duty { setting: Setting, gpm: Gpm, added: Psi, capacity: Psi? }

// The pressure that the pump has to spare. None if it can't do this duty.
pub fn Duty.reserve(self) -> Psi? {
  claim if result is some(reserve) { reserve >= 0 and @capacity == @added + reserve }
  claim (result is none) == not (@capacity is some(most) and @added <= most)

  capacity = try @capacity
  if @added <= capacity { capacity - @added } else { none }
}

// The same, for a duty in a safe plan.
pub fn Duty.safe_reserve(self) -> Psi { @reserve() else panic("the pumps of a safe plan cope") }

// Either pump at the water is left stopped if it takes no flow.
fn Plan.duty_at_water(self, pump: Pump, gpm: Gpm) -> Duty {
  claim result.setting == setting_at_water(self, gpm)

  setting = if gpm == 0 { 0 } else { @pumping.setting }
  Duty { setting, gpm, added: Psi(setting), capacity: pump.capacity_at(gpm) }
}

// That pump's setting, for claims.
pub spec fn setting_at_water(plan: Plan, gpm: Gpm) -> Setting {
  if gpm == 0 { 0 } else { plan.pumping.setting }
}

pub fn Plan.first_duty(self) -> Duty {
  @duty_at_water(@flow.layout.pump, @flow.gpm[0] - @pumping.share)
}

// None if there's no pump beside the first.
pub fn Plan.twin_duty(self) -> Duty? {
  twin = try @flow.layout.twin
  @duty_at_water(twin.model, @pumping.share)
}

// None if there's no pump in the line at this point.
pub fn Plan.relay_duty(self, at: Size) -> Duty? {
  relay = try @flow.layout.points[at].relay
  Duty {
    setting: @pumping.relay_setting(at),
    gpm: @flow.gpm[at],
    added: @pumping.leaving(at, @flowing[at]) - @flowing[at],
    capacity: relay.model.capacity_at(@flow.gpm[at]),
  }
}

// None if there's no placed pump or spare of this name.
pub fn Plan.duty_of(self, name: Str) -> Duty? {
  if @flow.layout.twin?.name == name { return @twin_duty() }
  @relay_duty(try @flow.layout.points.find_where(point => point.relay?.name == name))
}
