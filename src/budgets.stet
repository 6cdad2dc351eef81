// The number of chains grows exponentially with their length, so a search has an allowance of work.

// The work allowed for each length of chain in each cluster of rules, which takes about a second.
pub const usual_work = 2_000_000

// Finding what the loops need gets about as long again, but counts its work in smaller units.
const lap_work_ratio = 4

pub data Budget { left: Int }
pub data TooManyChains {}

pub fn Budget.spend(edit self, amount: Size = 1) {
  if @left < amount { fail TooManyChains {} }
  @left -= amount
}

// What one search may spend on following chains, and on the laps of those that come back.
pub data Allowance { chains: Budget, laps: Budget }

pub fn Allowance.new(work: Int) -> Allowance {
  Allowance { chains: Budget { left: work }, laps: Budget { left: work * lap_work_ratio } }
}
