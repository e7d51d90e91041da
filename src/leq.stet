// Averages levels by their energy. This is the only module that uses floats.
import ./decoder { Estimate }
import ./units { Bound }

// The energy of each level from the least bound up, since a year would need 95 million powers.
const energies: List<F64> =
  List.filled_by(2 * units.max_bound + 1, at => F64(10).pow(F64(at - units.max_bound) / 100.0))

fn energy_of(level: Bound) -> F64 { energies[level + units.max_bound] }

// A millionth of a decibel, in tenths. A sum's rounding errors are thousands of times smaller.
const slack = 1e-5

// These are all in tenths of a decibel.
pub data Figures { leq: Int, low: Int, high: Int, least: Int }

// The total energy of some seconds' levels, and of their bounds.
pub type Tally {
  pub readonly observed: Size,
  level: F64,
  low: F64,
  high: F64,
  pub readonly estimates: ProofOnly<List<Estimate>>,
}
  claim @observed == @estimates.size
  claim identical((@level, @low, @high), totals(@estimates))

spec fn totals(estimates: [Estimate]) -> (F64, F64, F64) {
  last = estimates.last() else return (0.0, 0.0, 0.0)
  (level, low, high) = totals(estimates[..estimates.size - 1])
  (level + energy_of(last.level), low + energy_of(last.low), high + energy_of(last.high))
}

pub fn Tally.new() -> Tally {
  claim result.estimates.is_empty()

  Tally { observed: 0, level: 0.0, low: 0.0, high: 0.0, estimates: proof_only([]) }
}

pub fn Tally.add(edit self, estimate: Estimate) {
  claim @estimates == old @estimates + [estimate]

  @observed += 1
  @level += energy_of(estimate.level)
  @low += energy_of(estimate.low)
  @high += energy_of(estimate.high)
  @estimates = proof_only(@estimates + [estimate])
}

// The figures for a row of this many seconds, or none if nothing was observed.
pub fn Tally.figures(self, seconds: Int) -> Figures? {
  claim (result is none) == (@observed == 0)

  if @observed == 0 { return none }
  Figures {
    leq: whole(mean_level(@level, @observed).round()),
    low: round_down(mean_level(@low, @observed)),
    high: round_up(mean_level(@high, @observed)),
    least: round_down(mean_level(@low, seconds)),
  }
}

// The steady level that has this much energy over the seconds, in tenths of a decibel.
fn mean_level(energy: F64, seconds: Int) -> F64 { 100.0 * (energy / F64(seconds)).log10() }

fn round_down(tenths: F64) -> Int { whole((tenths + slack).floor()) }
fn round_up(tenths: F64) -> Int { whole((tenths - slack).ceil()) }

fn whole(tenths: F64) -> Int {
  tenths.to_int() else panic("energies are from 1e-200 to 1e200, so their mean has a logarithm")
}
