// A million rounds take seconds at most, whether a window is full or is too large to fill.

import chairs { Agent, Settings }

const rounds = 1_000_000

fn main() -> u8 {
  for window in [1000, 300_000, 1 << 56] {
    start = Clock.monotonic()
    var agent = Agent.new(Settings { options: 1, explore_rounds: 100, window, stale_age: 2000 })
    for round in 0..rounds {
      // The rewards fade, so the one that's forgotten is always the greatest.
      _ = agent.choose(0)
      agent.observe(:reward(F64(rounds - round)))
      if agent.mean_reward(0) != F64(rounds - round) + F64(min(round, window - 1)) / 2.0 {
        Log.line("the mean is wrong in round {round}, with a window of {window}")
        return 1
      }
    }

    taken = Clock.monotonic() - start
    Console.print("a window of {window} took {taken}")
    if taken > 5s { return 1 }
  }

  0
}
