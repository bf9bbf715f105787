// What one agent has learned about the options, from the rewards that it got. Collisions never
// reach this module.

import ./settings { Positive, Settings }
import ./window { Window, is_among, is_mean_of }

// The rewards that one option has paid. A check reads every tally, so they're kept to four words.
pub type Tally {
  // This covers the agent's whole life.
  pub readonly count: Size = 0,
  // This starts over with a reward on a stale option, and otherwise goes up with the count.
  fresh_count: Size = 0,
  // The mean of the remembered rewards, once there are any.
  latest_mean: F64 = 0.0,
  forgetting: Box<Forgetting>? = none,
  // The remembered rewards, with the latest last. Only a window really stores them.
  pub readonly rewards: ProofOnly<List<F64>> = proof_only([]),
} where fresh_count <= count
  claim if @mean() is some(mean) { mean.is_finite() and is_among(mean, @rewards) }
  claim @rewards.size <= @count and (@rewards.size == 0) == (@count == 0)
  claim @rewards.size == @remembered()
  claim match @forgetting {
    some(forgetting) => forgetting.holds(@rewards, @mean())
    none => @fresh_count == @count
  }

// What it takes to forget an option's rewards.
type Forgetting {
  window: Window?,
  stale_age: Positive?,
  // The round of the latest reward, counting from 0.
  paid_at: Size? = none,
}

// Whether this agrees with its tally.
spec fn Forgetting.holds(self, rewards: [F64], mean: F64?) -> Bool {
  (@paid_at is none) == (mean is none)
    and if @window is some(window) {
      identical(window.rewards(), rewards) and if mean is some(value) { is_mean_of(value, rewards) }
    }
}

// For proofs: the settings that a tally was made with.
pub data Limits { window: Positive?, stale_age: Positive? }

pub spec fn Tally.limits(self) -> Limits {
  Limits { window: @forgetting?.window?.capacity, stale_age: @forgetting?.stale_age }
}

// For proofs: the round of the latest reward, if there's a stale age.
pub spec fn Tally.paid_at(self) -> Int { @forgetting?.paid_at else 0 }

// What an option remembers once it has paid again.
pub spec fn after_reward(before: [F64], reward: F64, was_stale: Bool, window: Positive?) -> [F64] {
  all = if was_stale { [reward] } else { before + [reward] }
  if window is some(most) and all.size > most { all[all.size - most..] } else { all }
}

pub fn Tally.new(window: Positive? = none, stale_age: Positive? = none) -> Tally {
  if window is none and stale_age is none { return Tally {} }
  Tally {
    forgetting: Box.of(Forgetting { window: window.map(size => Window.new(size)), stale_age }),
  }
}

pub fn Tally.mean(self) -> F64? {
  if @count == 0 { none } else { @latest_mean }
}

// How many of the latest rewards the mean covers. That's the fresh ones, or as many of them as fit
// in the window.
pub fn Tally.remembered(self) -> Size {
  if @forgetting?.window is some(window) {
    min(@fresh_count, window.capacity)
  } else {
    @fresh_count
  }
}

// Whether the remembered rewards are too old or too few to judge the option by. A full window is
// always enough, so it makes no difference if some fresh ones have left it.
pub fn Tally.is_in_doubt(self, now: Size, settings: Settings) -> Bool {
  @is_stale(now) or @fresh_count < settings.enough_rewards()
}

// `now` is the number of the current round, counting from 0, which is how many have ended.
pub fn Tally.is_stale(self, now: Size) -> Bool {
  @forgetting is some(forgetting) and forgetting.is_stale(now)
}

fn Forgetting.is_stale(self, now: Size) -> Bool {
  @stale_age is some(age) and @paid_at is some(round) and now - round > age
}

pub fn Tally.add(edit self, reward: F64, now: Size) {
  proved require reward.is_finite()

  claim @count == old @count + 1 and @limits() == (old self).limits()
  claim if @limits().stale_age is not none { @paid_at() == now }

  spec was_stale = (old self).is_stale(now)
  claim identical(@rewards, after_reward(old @rewards, reward, was_stale, @limits().window))

  // With no window, each reward draws the mean towards itself by its share.
  spec before = if was_stale { reward } else { (old self).mean() else reward }
  claim if @limits().window is none {
    @mean() is some(after) and is_next_mean(before, reward, @remembered(), after)
  }

  running_mean = @mean() else reward
  @rewards = proof_only(after_reward(@rewards, reward, was_stale, @limits().window))
  @count += 1
  @fresh_count += 1
  if edit @forgetting is some(forgetting) {
    starts_afresh = forgetting.is_stale(now)
    forgetting.paid_at = now
    if starts_afresh { @fresh_count = 1 }
    if edit forgetting.window is some(window) {
      if starts_afresh { window.clear() }
      window.add(reward)
      @latest_mean = window.mean()
      return
    } else if starts_afresh {
      @latest_mean = reward
      return
    }
  }

  @latest_mean = next_mean(running_mean, reward, @fresh_count - 1)
}

// Takes a reward into the running mean of some earlier ones. The first is its own mean.
fn next_mean(mean: F64, reward: F64, earlier: Size) -> F64 {
  proved require mean.is_finite() and reward.is_finite()
  proved require earlier > 0 or mean == reward

  // A reward only draws the mean towards itself.
  claim mean <= result <= reward or reward <= result <= mean
  claim is_next_mean(mean, reward, earlier + 1, result)

  count = earlier + 1
  prove F64(count) >= 2.0 or mean == reward

  // Each is divided first, since the difference of two finite numbers can overflow.
  moved = mean + (reward / F64(count) - mean / F64(count))

  // Rounding isn't known to overshoot, but only the clamp proves that for every finite number.
  // These comparisons are cheaper than `min` and `max`, which look out for NaNs.
  low = if mean < reward { mean } else { reward }
  high = if mean > reward { mean } else { reward }
  moved.clamp(low, high)
}

// Whether a mean went the right share of the way to a reward, apart from rounding. The count
// includes that reward. This says nothing about huge numbers, whose rounding is too hard to prove.
pub spec fn is_next_mean(before: F64, reward: F64, count: Int, after: F64) -> Bool {
  if before.abs() <= 1e50 and reward.abs() <= 1e50 {
    error = after - (before + (reward - before) / F64(count))
    error.abs() <= 1e-14 * (before.abs() + reward.abs()) + 1e-50
  }
}

// Whether both options have paid, and this one has the higher mean.
pub fn Tally.beats(self, other: Tally) -> Bool {
  @mean() is some(mine) and other.mean() is some(theirs) and mine > theirs
}

// The order of a ranking, with ties in order of number. An option that has never paid comes ahead
// of the rest, since the likely reason is that a rival prefers it.
pub spec fn ranks_ahead(first: Int, first_mean: F64?, second: Int, second_mean: F64?) -> Bool {
  match (first_mean, second_mean) {
    (none, none) => first < second
    (none, some(_)) => true
    (some(_), none) => false
    (some(a), some(b)) => a > b or (a == b and first < second)
  }
}

// Returns every option once, with the most promising first.
pub fn rank(tallies: [Tally]) -> List<Size> {
  claim result.size == tallies.size
  claim every option in result { option < tallies.size }
  claim every option in 0..tallies.size { result.count_of(option) == 1 }
  claim every at, second in result {
    every first in result[..at] {
      ranks_ahead(first, tallies[first].mean(), second, tallies[second].mean())
    }
  }

  options: List<Size> = List.filled_by(tallies.size, option => option)
  options.sorted_by(option => -(tallies[option].mean() else F64.infinity()))
}
