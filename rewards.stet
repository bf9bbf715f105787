// What one agent has learned about the options, from the rewards that it got. Collisions never
// reach this module.

import ./settings { Positive }
import ./window { Window }

// The rewards that one option has paid.
pub type Tally {
  // This covers the agent's whole life.
  pub readonly count: Size = 0,
  // How many of the latest rewards the mean covers.
  pub readonly remembered: Size = 0,
  pub readonly mean: F64? = none,
  // How many rounds had ended with the latest reward.
  paid_at: Size = 0,
  window: Window?,
}
  claim (@mean is none) == (@count == 0)
  claim if @mean is some(mean) { mean.is_finite() }

pub fn Tally.new(window: Positive?) -> Tally {
  Tally { window: window.map(capacity => Window.new(capacity)) }
}

// `now` is how many rounds the agent has ended.
pub fn Tally.is_stale(self, now: Size, stale_age: Positive?) -> Bool {
  stale_age is some(age) and @count > 0 and now - @paid_at >= age
}

// Takes in the reward of the round that's under way, which `now` doesn't count yet.
pub fn Tally.add(edit self, reward: F64, now: Size, stale_age: Positive?) {
  proved require reward.is_finite()

  claim @count == old @count + 1

  starts_afresh = @is_stale(now, stale_age)
  @count += 1
  @paid_at = now + 1
  if edit @window is some(window) {
    if starts_afresh { window.clear() }
    window.add(reward)
    @remembered = window.count()
    @mean = window.mean()
  } else if starts_afresh {
    @remembered = 1
    @mean = reward
  } else {
    @remembered += 1
    @mean = next_mean(@mean else reward, reward, @remembered)
  }
}

// Takes a reward into a running mean. The count includes that reward.
fn next_mean(mean: F64, reward: F64, count: Positive) -> F64 {
  proved require mean.is_finite() and reward.is_finite()

  // A reward only draws the mean towards itself.
  claim mean <= result <= reward or reward <= result <= mean
  claim is_next_mean(mean, reward, count, result)

  // Each is divided first, since the difference of two finite numbers can overflow.
  moved = mean + (reward / F64(count) - mean / F64(count))

  // Rounding isn't known to overshoot, but only the clamp proves that for every finite number.
  // These comparisons are cheaper than `min` and `max`, which look out for NaNs.
  low = if mean < reward { mean } else { reward }
  high = if mean > reward { mean } else { reward }
  moved.clamp(low, high)
}

// Whether a mean went the right share of the way to a reward, apart from rounding. The count
// includes that reward. This says nothing about huge numbers, whose rounding is too hard to prove.
pub spec fn is_next_mean(before: F64, reward: F64, count: Size, after: F64) -> Bool {
  if before.abs() <= 1e50 and reward.abs() <= 1e50 {
    error = after - (before + (reward - before) / F64(count))
    error.abs() <= 1e-14 * (before.abs() + reward.abs()) + 1e-50
  }
}

// Whether both options have paid, and this one has the higher mean.
pub fn Tally.beats(self, other: Tally) -> Bool {
  @mean is some(mine) and other.mean is some(theirs) and mine > theirs
}

// The order of a ranking, with ties in order of number. An option that has never paid comes ahead
// of the rest, since the likely reason is that a rival prefers it.
pub spec fn ranks_ahead(first: Int, first_mean: F64?, second: Int, second_mean: F64?) -> Bool {
  match (first_mean, second_mean) {
    (none, none) => first < second
    (none, some(_)) => true
    (some(_), none) => false
    (some(a), some(b)) => a > b or (a == b and first < second)
  }
}

// Returns every option once, with the most promising first.
pub fn rank(tallies: [Tally]) -> List<Size> {
  claim result.size == tallies.size
  claim every option in result { option < tallies.size }
  claim every option in 0..tallies.size { result.count_of(option) == 1 }
  claim every at, second in result {
    every first in result[..at] {
      ranks_ahead(first, tallies[first].mean, second, tallies[second].mean)
    }
  }

  options: List<Size> = List.filled_by(tallies.size, option => option)
  options.sorted_by(option => -(tallies[option].mean else F64.infinity()))
}
