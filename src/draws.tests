// Draws many hills at a time. A test's `Draw` says only what's special about its own.
import random
import ./hills { Hill, Kit, random_camp_below_ridge, random_hill, random_kit, round_kit }

// What a hill's lengths and heights, its kit's pressures and its tables' flows are multiplied by.
pub data Scale { feet: Int, psi: Int, gpm: Int = 1 }

// Hoses are rated for at most 40 psi, so the model can try every setting.
pub const small = Scale { feet: 1, psi: 1 }

// Stretches are up to 1,120 feet, and hoses are rated for about 300 psi. The two factors differ and
// are odd, so that even the round kit's friction has to be rounded.
pub const real_size = Scale { feet: 7, psi: 9 }

// The factors are swapped, which gives higher hills and weaker pumps. So a hill that has several
// pumps in place often needs one more.
pub const real_and_high = Scale { feet: 9, psi: 7 }

// The round kit lands on limits and ties. Each uneven one is new, and has figures to be rounded.
pub type Kits = round | uneven | alternating

pub type Ground = any_branches | camp_below_ridge
pub type Shape = as_drawn | uphill | high_branches

pub data Draw {
  seed: u32,
  count: Int,
  kits: Kits = :alternating,
  scale: Scale = small,
  max_legs: Int = 5,
  ground: Ground = :any_branches,     // A camp has four small legs, whatever the two above say.
  shapes: List<Shape> = [:as_drawn],  // Each hill that's counted comes once in each of these.
  max_placed: Int? = none,            // It then gets from one to this many pumps.
  has_plain_third: Bool = false,      // Every third hill isn't reshaped, and gets no pumps.
  max_step: Int? = none,              // Every hill gets a gauge, with a step of up to this.
}

// Two hills in three climb all the way, with up to eight pumps in place.
pub fn climbs(seed: u32, count: Int) -> Draw {
  Draw { seed, count, shapes: [:uphill], max_placed: 8, has_plain_third: true }
}

pub fn Draw.hills(self) -> List<Hill> {
  var hills = List<Hill>()
  @for_each((_, _, hill) => hills.push(hill))
  hills
}

// For a test that draws more of its own. `visit` gets the generator, a hill's index and the hill.
pub fn Draw.for_each(self, visit: fn(edit random.Rng, Int, Hill)) {
  var rng = random.new(@seed)
  for index in 0..@count {
    kit = @kit(edit rng, index).scaled(@scale.feet, @scale.psi, @scale.gpm)
    drawn = match @ground {
      :any_branches => random_hill(edit rng, kit, @max_legs, @scale.feet)
      :camp_below_ridge => random_camp_below_ridge(edit rng, kit)
    }

    is_plain = @has_plain_third and index % 3 == 0
    for shape in @shapes {
      var hill = if is_plain { drawn } else { shape.applied_to(drawn) }
      if not is_plain and @max_placed is some(most) { hill = hill.with_pumps(edit rng, most) }
      if @max_step is some(most) { hill = hill.with_gauge(edit rng, most) }
      visit(edit rng, index, hill)
    }
  }
}

fn Draw.kit(self, edit rng: random.Rng, index: Int) -> Kit {
  match @kits {
    :round => round_kit()
    :uneven => random_kit(edit rng)
    :alternating => if index % 2 == 0 { round_kit() } else { random_kit(edit rng) }
  }
}

fn Shape.applied_to(self, hill: Hill) -> Hill {
  match self {
    :as_drawn => hill
    :uphill => hill.uphill()
    :high_branches => hill.with_high_branches()
  }
}
