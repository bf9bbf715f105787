// Helpers for tests that lead one agent through rounds of their own choosing.

import chairs { Agent, Outcome }
import tasks

// Plays one round, and returns the option that was chosen.
pub fn play(edit agent: Agent, random: u64, outcome: Outcome) -> Size {
  option = agent.choose(random)
  agent.observe(outcome)
  option
}

// Plays rounds in which the agent has to choose the held option, which goes on paying its mean.
pub fn stay(edit agent: Agent, random: u64, rounds: Size) {
  held = agent.held_option() else panic("the agent has settled")
  mean = agent.mean_reward(held) else panic("the held option has paid")
  for _ in 0..rounds { expect play(edit agent, random, :reward(mean)) == held }
}

// Plays such rounds until a check starts, and returns how many there were.
pub fn wait_for_check(edit agent: Agent, random: u64, within: Size) -> Size {
  for rounds in 0..=within {
    if agent.choose(random) != agent.held_option() { return rounds }
    stay(edit agent, random, rounds: 1)
  }

  panic("no check began")
}

pub fn panics<T>(call: concurrent fn() -> T) -> Bool {
  _ = tasks.isolated(() => { _ = call() }) catch _ { return true }
  false
}
