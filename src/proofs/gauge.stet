// Why rounding one pump at a time, outward from the water, misses no safe rounding.
part of gauge

// `pumping` has the settings of `base`, except that some are turned up. Each of those is turned up
// to its setting in `other`, and no pump before it is lower than there.
spec fn is_raised_toward(base: Pumping, pumping: Pumping, other: Pumping) -> Bool {
  pumping.share == base.share
    and other.share == base.share
    and pumping.relays.size == base.relays.size
    and other.relays.size == base.relays.size
    and (pumping.setting == base.setting or base.setting < pumping.setting == other.setting)
    and every at, setting in pumping.relays {
      setting == base.relays[at]
        or (base.relays[at] < setting == other.relays[at] and is_as_high(pumping, other, at))
    }
}

// Each hose bears no more than in one of the two safe plans, and each pump adds no more.
proof fn raising_is_safe(base: Safe, plan: Plan, other: Safe) {
  require base.plan.flow == plan.flow, other.plan.flow == plan.flow
  require is_raised_toward(base.plan.pumping, plan.pumping, other.plan.pumping)
  claim is_safe(plan)

  spec count = plan.flowing.size
  prove every at in 0..count { plan.flowing[at] >= base.plan.flowing[at] }
  prove every at in 0..count {
    plan.standing[at] <= max(base.plan.standing[at], other.plan.standing[at])
  }

  prove every at in 0..count {
    if is_as_high(plan.pumping, other.plan.pumping, at) {
      plan.flowing[at] >= other.plan.flowing[at]
    }
  }
}
