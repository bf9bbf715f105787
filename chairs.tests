import ./tests/solo { play, wait_for_check }

test "a new agent knows nothing" {
  agent = Agent.new(Settings { options: 3, explore_rounds: 10 })
  expect agent.phase() == :exploring and agent.held_option() is none
  expect agent.chosen is none and agent.estimated_agents() == 1
  expect agent.reward_count(2) == 0 and agent.mean_reward(2) is none
}

test "exploring spreads the random numbers over every option" {
  var agent = Agent.new(Settings { options: 3, explore_rounds: 10 })
  expect play(edit agent, 0, :collision) == 0
  expect play(edit agent, 4, :collision) == 1
  expect play(edit agent, u64.max_value() - 1, :collision) == 2
}

test "collisions raise the estimate of the crowd, and leave the means alone" {
  var agent = Agent.new(Settings { options: 4, explore_rounds: 10 })
  for outcome in [Outcome.reward(1.0), :collision, :reward(2.0), :reward(6.0)] {
    _ = play(edit agent, 1, outcome)
  }

  expect agent.reward_count(1) == 3 and agent.mean_reward(1) == 3.0
  expect agent.estimated_agents() == 2
  expect agent.ranking() == [0, 2, 3, 1]
}

test "choosing again in one round gives the same option" {
  var agent = Agent.new(Settings { options: 3, explore_rounds: 10 })
  expect agent.choose(1) == 1 and agent.choose(2) == 1 and agent.chosen == 1
}

test "each outcome needs a choice of its own" {
  var agent = Agent.new(Settings { options: 3, explore_rounds: 10 })
  expect agent.observe(:collision) fails :nothing_chosen
  _ = play(edit agent, 0, :reward(1.0))
  expect agent.observe(:reward(1.0)) fails :nothing_chosen
  expect agent.reward_count(0) == 1
}

test "a reward that isn't finite is refused, and the round stays open" {
  var agent = Agent.new(Settings { options: 3, explore_rounds: 10 })
  _ = agent.choose(2)
  bad = each(F64.nan(), F64.infinity(), -F64.infinity())
  expect agent.observe(:reward(bad)) fails :reward_not_finite
  agent.observe(:reward(-4.0))
  expect agent.reward_count(2) == 1 and agent.mean_reward(2) == -4.0
}

test "a missing choice is refused ahead of a bad reward, and each refusal says why" {
  var agent = Agent.new(Settings { options: 3, explore_rounds: 10 })
  expect agent.observe(:reward(F64.nan())) fails :nothing_chosen
  expect "{Refusal.nothing_chosen}" == "no option has been chosen since the last outcome"

  _ = agent.choose(0)
  expect agent.observe(:reward(F64.nan())) fails :reward_not_finite
  expect "{Refusal.reward_not_finite}" == "a reward has to be a finite number"
}

const settings_for_four = Settings {
  options: 4,
  explore_rounds: 6,
  confirm_rounds: 2,
  trusted_rewards: 1,
}

// An agent that has just finished exploring. It ranks the options 2, 0, 3, 1, and counts 2 agents.
fn seeker(settings: Settings = settings_for_four) -> Agent {
  var agent = Agent.new(settings)
  for option, reward in [3.0, 1.0, 4.0, 2.0] { _ = play(edit agent, u64(option), :reward(reward)) }
  for _ in 0..2 { _ = play(edit agent, 0, :collision) }
  agent
}

test "exploring lasts for the set number of rounds" {
  var agent = Agent.new(Settings { options: 3, explore_rounds: 5 })
  outcome = each(Outcome.collision, :reward(1.0))
  for _ in 0..5 {
    expect agent.phase() == :exploring
    _ = play(edit agent, 0, outcome)
  }

  expect agent.phase() == :seeking
}

test "a seeker tries as many of the best options as there are agents" {
  var agent = seeker()
  expect agent.ranking() == [2, 0, 3, 1] and agent.estimated_agents() == 2
  for random, option in [2, 0, 2, 0] { expect play(edit agent, u64(random), :collision) == option }
  expect agent.phase() == :seeking and agent.estimated_agents() == 2
}

test "a search that keeps colliding takes in one more option at a time" {
  var agent = seeker()
  for option in [0, 3, 1, 1] {
    // The number 11 picks the last of two, three or four options.
    for _ in 0..8 { expect play(edit agent, 11, :collision) == option }
  }
}

test "a seeker stays with a free option, and settles once it's confirmed" {
  var agent = seeker()
  expect play(edit agent, 1, :reward(3.0)) == 0 and agent.held_option() is none
  expect play(edit agent, 0, :reward(3.0)) == 0 and agent.held_option() == 0
  expect agent.phase() == :settled and play(edit agent, 0, :reward(3.0)) == 0
}

test "a collision starts the confirmation over" {
  var agent = seeker()
  for outcome in [Outcome.reward(3.0), :collision, :reward(3.0)] {
    _ = play(edit agent, 1, outcome)
  }

  expect agent.phase() == :seeking
}

// The same seeker with a long confirmation, after option 0 has paid it some rounds in a row. Given
// the number 0, it would next pick option 2.
fn slow_seeker(free_rounds: Size) -> Agent {
  var agent = seeker(Settings { ..settings_for_four, confirm_rounds: 5 })
  for _ in 0..free_rounds { _ = play(edit agent, 1, :reward(3.0)) }
  agent
}

test "a seeker leaves at the first collision, or at the third in a row once it has a foothold" {
  (free_rounds, collisions) = each((1, 1), (2, 1), (3, 3), (4, 3))
  var agent = slow_seeker(free_rounds)
  for _ in 0..collisions { expect play(edit agent, 0, :collision) == 0 }

  // The foothold doesn't carry over to the next option.
  for outcome in [Outcome.reward(4.0), :collision] { expect play(edit agent, 0, outcome) == 2 }
  expect agent.choose(1) == 0
}

test "a foothold outlasts scattered collisions, though each starts the confirmation over" {
  var agent = slow_seeker(4)
  for _ in 0..10 {
    for outcome in [Outcome.collision, :collision, :reward(3.0)] {
      expect play(edit agent, 0, outcome) == 0
    }
  }

  for _ in 1..5 {
    expect agent.held_option() is none and play(edit agent, 0, :reward(3.0)) == 0
  }

  expect agent.held_option() == 0
}

// The same agent, once it has settled on option 0, which is its second best.
fn settler(settings: Settings = settings_for_four) -> Agent {
  var agent = seeker(settings)
  for _ in 0..settings.confirm_rounds { _ = play(edit agent, 1, :reward(3.0)) }
  agent
}

test "a settled agent gives up its option at the set number of collisions in a row" {
  collision_limit = each(1, 2, 8)
  var agent = settler(Settings { ..settings_for_four, collision_limit })
  for so_far in 0..collision_limit {
    expect agent.held_option() == 0 and agent.collisions_in_a_row() == so_far
    expect play(edit agent, 0, :collision) == 0
  }

  expect agent.phase() == :seeking and agent.held_option() is none
  expect play(edit agent, 0, :collision) == 2
}

test "collisions that aren't in a row never unseat an agent" {
  var agent = settler(Settings { ..settings_for_four, collision_limit: 3 })
  for _ in 0..20 {
    for outcome in [Outcome.collision, :collision, :reward(3.0)] {
      _ = play(edit agent, 0, outcome)
    }

    expect agent.held_option() == 0
  }
}

test "a settled agent moves to a better option that it finds vacant" {
  var agent = settler()
  expect wait_for_check(edit agent, 0, within: 100) == 100 and agent.phase() == :checking
  expect play(edit agent, 0, :reward(4.0)) == 2 and agent.held_option() == 0
  expect play(edit agent, 0, :reward(4.0)) == 2 and agent.held_option() == 2
  expect agent.phase() == :settled

  // Nothing is better than that, so it stays.
  for random in 0..300 { expect play(edit agent, u64(random), :reward(4.0)) == 2 }
}

test "a collision ends a check, and doesn't count against the held option" {
  var agent = settler(Settings { ..settings_for_four, collision_limit: 1 })
  _ = wait_for_check(edit agent, 0, within: 100)
  if each(false, true) { _ = play(edit agent, 0, :reward(4.0)) }
  expect play(edit agent, 0, :collision) == 2
  expect agent.phase() == :settled and agent.choose(0) == 0
}

test "a vacant option that turns out no better is passed over" {
  var agent = settler()
  _ = wait_for_check(edit agent, 0, within: 100)
  for reward in [4.0, 1.0] { expect play(edit agent, 0, :reward(reward)) == 2 }
  expect agent.mean_reward(2) == agent.mean_reward(0)
  expect agent.phase() == :settled and agent.choose(0) == 0
}

test "a check ends as soon as its option stops looking better" {
  var agent = settler()
  _ = wait_for_check(edit agent, 0, within: 100)
  expect play(edit agent, 0, :reward(0.0)) == 2
  expect agent.phase() == :settled and agent.choose(0) == 0
}

test "the wait between checks runs from the whole interval down to half of it" {
  var agent = settler(Settings { ..settings_for_four, check_interval: 10 })
  var waits = List<Size>()
  for random in 0..8 {
    waits.push(wait_for_check(edit agent, u64(random), within: 10))
    agent.observe(:collision)
  }

  expect waits == [10, 9, 8, 7, 6, 5, 10, 9]
}

test "a check that falls due waits for a run of collisions to end" {
  var agent = settler(Settings { ..settings_for_four, check_interval: 2 })
  for _ in 0..5 { expect play(edit agent, 0, :collision) == 0 }
  expect play(edit agent, 0, :reward(3.0)) == 0
  expect agent.choose(0) == 2
}

test "an option with too few rewards to judge is checked, though it looks worse" {
  (random, option) = each((0, 1), (1, 2), (2, 3))
  var agent = settler(Settings { ..settings_for_four, trusted_rewards: 2 })
  _ = wait_for_check(edit agent, u64(random), within: 100)
  expect agent.chosen == option
}

type Small = Int where 1 <= it <= 4

// Each step lasts for several rounds, so that runs of rewards and of collisions are common.
data Step { random: u64, reward: i8?, rounds: Small }

test "in every phase, the reports agree with a plain log of the rounds" (
  options: Small,
  explore_rounds: Small,
  confirm_rounds: Small,
  collision_limit: Small,
  steps: List<Step>,
) {
  settings = Settings {
    options,
    explore_rounds,
    confirm_rounds,
    collision_limit,
    check_interval: 2,
  }

  var agent = Agent.new(settings), log = List<(Size, i8?)>()
  for step in steps {
    for _ in 0..step.rounds {
      outcome: Outcome = if step.reward is some(reward) { :reward(F64(reward)) } else { :collision }
      log.push((play(edit agent, step.random, outcome), step.reward))
      expect (agent.phase() == :exploring) == (log.size < explore_rounds)
    }
  }

  for option in 0..options {
    paid = log.filter(entry => entry.0 == option).filter_map(entry => entry.1.map(n => F64(n)))
    expect agent.reward_count(option) == paid.size
    match agent.mean_reward(option) {
      some(mean) => expect (mean - paid.sum() / F64(paid.size)).abs() < 1e-9
      none => expect paid.is_empty()
    }
  }

  // Only the rounds spent exploring count towards the estimate.
  var census = Census.new()
  for entry in log.first_items(explore_rounds) { census.add(collided: entry.1 is none) }
  expect agent.estimated_agents() == census.agents(options)
}

test "the largest settings and random numbers work" {
  most = 1 << 56
  var agent = settler(Settings { ..settings_for_four, collision_limit: most, check_interval: most })
  for outcome in [Outcome.collision, :reward(3.0)] {
    expect play(edit agent, u64.max_value(), outcome) == 0
  }
}
