// What one agent has learned about the options, from the rewards that it got. Collisions never
// reach this module.

// The rewards that one option has paid. The mean is none until there has been one.
pub data Tally { count: Size = 0, mean: F64? = none }

pub fn Tally.add(edit self, reward: F64) {
  claim @count == old @count + 1 and @mean is not none

  @count += 1
  mean = @mean else reward

  // Each is divided first, since the difference of two finite numbers can overflow.
  @mean = mean + (reward / F64(@count) - mean / F64(@count))
}

// Whether both options have paid, and this one has the higher mean.
pub fn Tally.beats(self, other: Tally) -> Bool {
  @mean is some(mine) and other.mean is some(theirs) and mine > theirs
}

// Returns every option, with the most promising first and ties in order of number. One that has
// never paid comes ahead of the rest, since the likely reason is that a rival prefers it.
pub fn rank(tallies: [Tally]) -> List<Size> {
  claim result.size == tallies.size
  claim every option in result { option < tallies.size }

  options: List<Size> = List.filled_by(tallies.size, option => option)
  options.sorted_by(option => -(tallies[option].mean else F64.infinity()))
}
