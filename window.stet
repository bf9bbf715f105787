// The latest few rewards of one option, and their mean.
//
// Taking a forgotten reward back out of a running sum would leave its rounding behind, and adding
// them all up again in each round would be slow. So this is a queue made of two stacks, in which
// every sum covers only rewards that are still there. Each reward is added up twice in all.

import ./settings { Positive }

// A list has too few items for a sum to overflow, once each is divided by this power of two.
const scale = F64(1 << 57)

// What a mean needs to know about some rewards. Sums of whole numbers are exact, where running
// means aren't, so two options that have paid 1 equally often stay tied.
data Summary {
  sum: F64 = 0.0,
  scaled_sum: F64 = 0.0,
  least: F64 = F64.infinity(),
  greatest: F64 = -F64.infinity(),
}

fn Summary.of(reward: F64) -> Summary {
  Summary { sum: reward, scaled_sum: reward / scale, least: reward, greatest: reward }
}

fn Summary.join(self, other: Summary) -> Summary {
  Summary {
    sum: @sum + other.sum,
    scaled_sum: @scaled_sum + other.scaled_sum,
    least: if other.least < @least { other.least } else { @least },
    greatest: if other.greatest > @greatest { other.greatest } else { @greatest },
  }
}

fn Summary.mean(self, count: Size) -> F64 {
  // Scaling would lose the tiniest rewards, so it's only for a sum that has overflowed.
  mean = if @sum.is_finite() { @sum / F64(count) } else { @scaled_sum / F64(count) * scale }

  // Rounding can overshoot: three rewards of 0.1 add up to more than three times that.
  if mean > @greatest { @greatest } else if mean >= @least { mean } else { @least }
}

spec fn summary_of(rewards: [F64]) -> Summary {
  last = rewards.last() else return Summary {}
  summary_of(rewards[..rewards.size - 1]).join(Summary.of(last))
}

// A summary's least and greatest are rewards that it covers.
proof fn has_its_extremes(rewards: [F64]) {
  require rewards.size > 0, every reward in rewards { reward.is_finite() }

  spec summary = summary_of(rewards)
  claim summary.least.is_finite() and summary.greatest.is_finite()
  claim summary.least <= summary.greatest
  claim any reward in rewards { reward <= summary.least }
  claim any reward in rewards { reward >= summary.greatest }

  if rewards.size > 1 { has_its_extremes(rewards[..rewards.size - 1]) }
}

// Whether a mean is between the least and the greatest of some rewards.
pub spec fn is_among(mean: F64, rewards: [F64]) -> Bool {
  (any reward in rewards { reward <= mean }) and (any reward in rewards { reward >= mean })
}

// Whether a mean comes from these rewards and from nothing else. Only the order in which they're
// added up is left open.
pub spec fn is_mean_of(mean: F64, rewards: [F64]) -> Bool {
  any split in 0..=rewards.size {
    is_split_mean(mean, rewards[..split].reversed(), rewards[split..])
  }
}

spec fn is_split_mean(mean: F64, some_rewards: [F64], the_rest: [F64]) -> Bool {
  count = some_rewards.size + the_rest.size
  count <= 1 << 56
    and identical(mean, summary_of(some_rewards).join(summary_of(the_rest)).mean(count))
}

pub type Window {
  pub readonly capacity: Positive,
  // One item stands in for each of the older rewards, with the oldest last. It sums up that reward
  // and those before it in this list, so removing the last leaves no trace in the rest.
  older: List<Summary> = [],
  older_rewards: ProofOnly<List<F64>> = proof_only([]),
  // The rewards that have come since, with the latest last.
  newer: List<F64> = [],
  newer_summary: Summary = Summary {},
}
  // It never stores more than a window of rewards.
  claim @older.size + @newer.size <= @capacity
  claim @older.size == @older_rewards.size
  claim every at, summary in @older { identical(summary, summary_of(@older_rewards[..at + 1])) }
  claim identical(@newer_summary, summary_of(@newer))
  claim every reward in @older_rewards { reward.is_finite() }
  claim every reward in @newer { reward.is_finite() }

// For proofs: the remembered rewards, with the latest last.
pub spec fn Window.rewards(self) -> [F64] { @older_rewards.reversed() + @newer }

pub fn Window.new(capacity: Positive) -> Window { Window { capacity } }

fn Window.count(self) -> Size { @older.size + @newer.size }

pub fn Window.clear(edit self) { self = Window.new(@capacity) }

// Remembers a reward, and forgets the oldest if there's no room for both.
pub fn Window.add(edit self, reward: F64) {
  proved require reward.is_finite()

  claim @capacity == old @capacity
  spec before = (old self).rewards()
  claim identical(@rewards(), before[if before.size == @capacity { 1 } else { 0 }..] + [reward])

  if @count() == @capacity { @forget_oldest() }
  @newer.push(reward)
  @newer_summary = @newer_summary.join(Summary.of(reward))
}

fn Window.forget_oldest(edit self) {
  proved require @count() > 0

  claim @capacity == old @capacity and identical(@rewards(), (old self).rewards()[1..])

  if @older.is_empty() {
    var summary = Summary {}
    while @newer.pop() is some(reward) {
      invariant identical(@newer + @older_rewards.reversed(), old @newer)
      invariant identical(summary, summary_of(@older_rewards))

      summary = summary.join(Summary.of(reward))
      @older.push(summary)
      @older_rewards = proof_only(@older_rewards + [reward])
    }

    @newer_summary = Summary {}
  }

  _ = @older.pop()
  @older_rewards = proof_only(@older_rewards[..@older.size])
}

pub fn Window.mean(self) -> F64 {
  proved require @count() > 0

  claim result.is_finite() and is_among(result, @rewards())
  claim is_mean_of(result, @rewards())

  proof if @older.size > 0 { has_its_extremes(@older_rewards) }
  proof if @newer.size > 0 { has_its_extremes(@newer) }
  prove identical(@rewards()[..@older.size].reversed(), @older_rewards)
  prove identical(@rewards()[@older.size..], @newer)

  older_summary = @older.last() else Summary {}
  older_summary.join(@newer_summary).mean(@count())
}
