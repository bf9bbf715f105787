// The latest few rewards of one option, and their mean.
//
// Taking a forgotten reward back out of a running sum would leave its rounding behind, and adding
// them all up again in each round would be slow. So this is a queue made of two stacks, in which
// every sum covers only rewards that are still there. Each reward is added up twice in all.

import ./settings { Positive }

// A list has too few items for a sum to overflow, once each is divided by this power of two.
const scale = F64(1 << 57)

// What a mean needs to know about some rewards. Sums of whole numbers are exact, where running
// means aren't, so two options that have paid 1 equally often stay tied.
data Summary {
  sum: F64 = 0.0,
  scaled_sum: F64 = 0.0,
  least: F64 = F64.infinity(),
  greatest: F64 = -F64.infinity(),
}

fn Summary.of(reward: F64) -> Summary {
  Summary { sum: reward, scaled_sum: reward / scale, least: reward, greatest: reward }
}

fn Summary.join(self, other: Summary) -> Summary {
  Summary {
    sum: @sum + other.sum,
    scaled_sum: @scaled_sum + other.scaled_sum,
    least: if other.least < @least { other.least } else { @least },
    greatest: if other.greatest > @greatest { other.greatest } else { @greatest },
  }
}

fn Summary.mean(self, count: Size) -> F64 {
  // Scaling would lose the tiniest rewards, so it's only for a sum that has overflowed.
  mean = if @sum.is_finite() { @sum / F64(count) } else { @scaled_sum / F64(count) * scale }

  // Rounding can overshoot: three rewards of 0.1 add up to more than three times that.
  if mean > @greatest { @greatest } else if mean >= @least { mean } else { @least }
}

pub type Window {
  pub readonly capacity: Positive,
  // One item stands in for each of the older rewards, with the oldest last. It sums up that reward
  // and those before it in this list, so removing the last leaves no trace in the rest.
  older: List<Summary> = [],
  // The rewards that have come since, with the latest last.
  newer: List<F64> = [],
  newer_summary: Summary = Summary {},
}

pub fn Window.new(capacity: Positive) -> Window { Window { capacity } }

pub fn Window.count(self) -> Size { @older.size + @newer.size }

pub fn Window.clear(edit self) { self = Window.new(@capacity) }

// Remembers a reward, and forgets the oldest if there's no room for both.
pub fn Window.add(edit self, reward: F64) {
  if @count() == @capacity { @forget_oldest() }
  @newer.push(reward)
  @newer_summary = @newer_summary.join(Summary.of(reward))
}

fn Window.forget_oldest(edit self) {
  if @older.is_empty() {
    var summary = Summary {}
    while @newer.pop() is some(reward) {
      summary = summary.join(Summary.of(reward))
      @older.push(summary)
    }

    @newer_summary = Summary {}
  }

  _ = @older.pop()
}

pub fn Window.mean(self) -> F64 {
  proved require @count() > 0

  older_summary = @older.last() else Summary {}
  older_summary.join(@newer_summary).mean(@count())
}
