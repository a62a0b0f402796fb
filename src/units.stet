// The units that the tables, the requests and the replies share. All arithmetic on them is exact.

pub type Psi = Decimal(3)
pub type Gpm = Int  // US gallons a minute
pub type Feet = Int

// The server's limits, which are far beyond any real hose lay.
pub const max_total_length = 100_000
pub const max_height = 30_000

pub type Length = Feet where 0 <= it <= max_total_length
pub type Run = Feet where 1 <= it <= max_total_length         // a length that can't be 0
pub type Height = Feet where -max_height <= it <= max_height  // above the first pump

// What a pump's gauge is set to, in whole psi.
pub type Setting = Size

// The whole psi between the marks on a pump's gauge.
pub const max_step = 50
pub type Step = Int where 1 <= it <= max_step

// The weight of water: the pressure that's lost for each foot of rise.
pub const psi_per_foot: Psi = 0.434

pub fn round_up(psi: Psi) -> Int {
  claim (result - 1) * 1000 < psi.units <= result * 1000

  psi.units.ceil_div(1000)
}

pub fn round_down(psi: Psi) -> Int {
  claim result * 1000 <= psi.units < (result + 1) * 1000

  psi.units.floor_div(1000)
}
