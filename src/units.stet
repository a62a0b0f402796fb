// The units that the tables, the requests and the replies share. All arithmetic on them is exact.

pub type Psi = Decimal(3)
pub type Gpm = Int  // US gallons a minute
pub type Feet = Int
