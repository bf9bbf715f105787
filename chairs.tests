// Plays one round, and returns the option that was chosen.
fn Agent.play(edit self, random: u64, outcome: Outcome) -> Size {
  option = @choose(random)
  @observe(outcome)
  option
}

test "a new agent knows nothing" {
  agent = Agent.new(Settings { options: 3 })
  expect agent.chosen is none and agent.estimated_agents() == 1
  expect agent.reward_count(2) == 0 and agent.mean_reward(2) is none
}

test "exploring spreads the random numbers over every option" {
  var agent = Agent.new(Settings { options: 3 })
  expect agent.play(0, :collision) == 0
  expect agent.play(4, :collision) == 1
  expect agent.play(u64.max_value() - 1, :collision) == 2
}

test "collisions raise the estimate of the crowd, and leave the means alone" {
  var agent = Agent.new(Settings { options: 4 })
  for outcome in [Outcome.reward(1.0), :collision, :reward(2.0), :reward(6.0)] {
    _ = agent.play(1, outcome)
  }

  expect agent.reward_count(1) == 3 and agent.mean_reward(1) == 3.0
  expect agent.estimated_agents() == 2
  expect agent.ranking() == [0, 2, 3, 1]
}

test "choosing again in one round gives the same option" {
  var agent = Agent.new(Settings { options: 3 })
  expect agent.choose(1) == 1 and agent.choose(2) == 1 and agent.chosen == 1
}

test "each outcome needs a choice of its own" {
  var agent = Agent.new(Settings { options: 3 })
  expect agent.observe(:collision) fails :nothing_chosen
  _ = agent.play(0, :reward(1.0))
  expect agent.observe(:reward(1.0)) fails :nothing_chosen
  expect agent.reward_count(0) == 1
}

test "a reward that isn't finite is refused, and the round stays open" {
  var agent = Agent.new(Settings { options: 3 })
  _ = agent.choose(2)
  bad = each(F64.nan(), F64.infinity(), -F64.infinity())
  expect agent.observe(:reward(bad)) fails :reward_not_finite
  agent.observe(:reward(-4.0))
  expect agent.reward_count(2) == 1 and agent.mean_reward(2) == -4.0
}
