// What one agent remembers, and what it does about it.

import chairs { Agent, Settings }
import sim
import ./solo { panics, play }

const one_option = Settings { options: 1, explore_rounds: 100 }
const two_options = Settings { options: 2, explore_rounds: 100 }

// Has an option pay an agent that's exploring.
fn pay(edit agent: Agent, option: Size, rewards: [F64]) {
  for reward in rewards {
    expect play(edit agent, u64(option), :reward(reward)) == option
  }
}

// An option's mean, how many rewards it remembers, and how many it has paid.
fn report(agent: Agent, option: Size) -> (F64?, Size, Size) {
  (agent.mean_reward(option), agent.remembered_count(option), agent.reward_count(option))
}

test "a window keeps the latest rewards, and a collision pushes none out" {
  var agent = Agent.new(Settings { ..one_option, window: 3 })
  expect report(agent, 0) == (none, 0, 0)
  pay(edit agent, 0, [1.0, 2.0, 3.0, 10.0])
  expect report(agent, 0) == (5.0, 3, 4)
  _ = play(edit agent, 0, :collision)
  expect report(agent, 0) == (5.0, 3, 4)
}

test "a huge reward leaves no trace, and the largest ones don't overflow" {
  most = F64.max_value()
  (rewards, mean) = each(([1e300, 1.0, 3.0], 2.0), ([1.0, most, most], most))
  var agent = Agent.new(Settings { ..one_option, window: 2 })
  pay(edit agent, 0, rewards)
  expect agent.mean_reward(0) == mean
}

test "the ranking goes by the remembered rewards" {
  (window, ranking) = each((some(2), [1, 0]), (none, [0, 1]))
  var agent = Agent.new(Settings { ..two_options, window })
  pay(edit agent, 0, [9.0, 9.0, 1.0, 1.0])
  pay(edit agent, 1, [3.0])
  expect agent.ranking() == ranking
}

test "windows that hold as many ones stay tied, whatever their order and whatever came before" {
  var agent = Agent.new(Settings { ..two_options, window: 7 })
  first = each(0, 1)
  pay(edit agent, first, [1.0, 1.0, 1.0, 0.0, 0.0, 0.0, 0.0])
  pay(edit agent, 1 - first, List.filled(each(0..8), 0.3) + [0.0, 1.0, 0.0, 0.0, 1.0, 0.0, 1.0])
  expect agent.mean_reward(0) == agent.mean_reward(1) and agent.ranking() == [0, 1]
}

// An agent that has explored for four rounds, in which option 0 paid 5 and option 1 paid 1.
fn after_a_poor_start(settings: Settings) -> Agent {
  var agent = Agent.new(Settings { ..settings, explore_rounds: 4 })
  for _ in 0..2 {
    pay(edit agent, 0, [5.0])
    pay(edit agent, 1, [1.0])
  }

  agent
}

test "a full window is enough to judge an option by, though it's below the trusted number" {
  var agent = after_a_poor_start(Settings { ..two_options, window: 2 })
  for _ in 0..3000 { expect play(edit agent, 0, :reward(5.0)) == 0 }
  expect agent.held_option() == 0
}

test "a stale option is checked, and taken if it has become the best" {
  var agent = after_a_poor_start(Settings { ..two_options, window: 2, stale_age: 500 })
  for round in 5..=507 {
    expect play(edit agent, 0, :reward(5.0)) == 0
    expect agent.is_stale(1) == (round >= 504)
  }

  for _ in 508..=510 {
    expect agent.held_option() == 0 and play(edit agent, 0, :reward(9.0)) == 1
  }

  expect agent.held_option() == 1 and report(agent, 1) == (9.0, 2, 5)
}

test "the largest window takes no room until rewards fill it" {
  var agent = Agent.new(Settings { options: 1000, explore_rounds: 100, window: 1 << 56 })
  pay(edit agent, 999, [1.0, 2.0, 6.0])
  expect report(agent, 999) == (3.0, 3, 3)
}

// An agent whose only option is one round short of going stale.
fn nearly_stale(window: Size?) -> Agent {
  var agent = Agent.new(Settings { ..one_option, stale_age: 3, window })
  pay(edit agent, 0, [4.0, 8.0])
  for _ in 0..2 { _ = play(edit agent, 0, :collision) }
  agent
}

test "a refused outcome ends no round, and a reward that comes just in time forgets nothing" {
  var agent = nearly_stale(window: each(none, some(10)))
  expect not agent.is_stale(0)
  expect agent.observe(:collision) fails :nothing_chosen
  _ = agent.choose(0)
  expect agent.observe(:reward(F64.nan())) fails :reward_not_finite
  expect not agent.is_stale(0)
  agent.observe(:reward(0.0))
  expect report(agent, 0) == (4.0, 3, 3)
}

test "a stale option keeps its rewards until it next pays, and then remembers only that one" {
  var agent = nearly_stale(window: each(none, some(10)))
  _ = play(edit agent, 0, :collision)
  expect agent.is_stale(0) and report(agent, 0) == (6.0, 2, 2)
  pay(edit agent, 0, [0.0])
  expect not agent.is_stale(0) and report(agent, 0) == (0.0, 1, 3)
}

test "a reward on a stale option becomes its mean exactly, even if it's a negative zero" {
  var agent = nearly_stale(window: none)
  _ = play(edit agent, 0, :collision)
  pay(edit agent, 0, [-0.0])
  expect agent.mean_reward(0) is some(mean) and mean.bits() == (-0.0).bits()
}

test "after going stale, an option's rewards build up again, as far as any window" {
  (window, expected) = each((none, (some(4.0), 3, 5)), (some(2), (some(6.0), 2, 5)))
  var agent = Agent.new(Settings { ..one_option, stale_age: 2, window })
  pay(edit agent, 0, [4.0, 8.0])
  for _ in 0..2 { _ = play(edit agent, 0, :collision) }
  pay(edit agent, 0, [0.0, 3.0, 9.0])
  expect report(agent, 0) == expected
}

test "rounds on other options age an option, unless it has never paid" {
  var agent = Agent.new(Settings { options: 3, explore_rounds: 100, stale_age: 1 })
  pay(edit agent, 0, [1.0])
  expect not agent.is_stale(0)
  pay(edit agent, 1, [1.0])
  expect agent.is_stale(0) and not agent.is_stale(1) and not agent.is_stale(2)
}

test "the held option goes stale too, and is still held" {
  var agent = after_a_poor_start(Settings { ..two_options, stale_age: 2 })
  for _ in 0..3 { _ = play(edit agent, 0, :reward(1e300)) }
  for _ in 0..2 { _ = play(edit agent, 0, :collision) }
  expect agent.held_option() == 0 and agent.is_stale(0)
  _ = play(edit agent, 0, :reward(0.1))
  expect report(agent, 0) == (0.1, 1, 6)
  expect agent.phase() == :settled and agent.held_option() == 0 and agent.estimated_agents() == 1
}

test "asking about an option that doesn't exist panics, as it does for its mean" {
  sim.allow_panics(3)
  agent = Agent.new(Settings { ..two_options, window: each(none, some(2)) })
  option = each(1, 2)
  expect panics(() => agent.mean_reward(option)) == (option == 2)
  expect panics(() => agent.remembered_count(option)) == (option == 2)
  expect panics(() => agent.is_stale(option)) == (option == 2)
}
