// The round in which a check starts, when a delay meets collisions, requests and moves.

import chairs { Agent, Settings }
import ./solo { play, stay, wait_for_check }

// While it explores, the options pay 5, 1 and 4. It estimates 3 agents, so its longest delay is 18.
// It settles on option 2 after round 9. The number 0 draws a wait of 10 rounds, or a delay of 1.
fn after_round(last: Size) -> Agent {
  settings = Settings { options: 3, explore_rounds: 6, check_interval: 10, trusted_rewards: 1 }
  var agent = Agent.new(settings)
  for option, reward in [5.0, 1.0, 4.0] { _ = play(edit agent, u64(option), :reward(reward)) }
  for _ in 4..=6 { _ = play(edit agent, 0, :collision) }
  expect agent.estimated_agents() == 3
  settle_on_option_2(edit agent)
  stay(edit agent, 0, rounds: last - 9)
  agent
}

// This takes a seeker three rounds.
fn settle_on_option_2(edit agent: Agent) {
  for random in [1, 0, 0] {
    expect agent.phase() == :seeking and play(edit agent, u64(random), :reward(4.0)) == 2
  }

  expect agent.held_option() == 2
}

// Given the number 0 from round `next` on, the agent starts to check `option` in round `starts_in`.
fn expect_a_check(edit agent: Agent, option: Size, next: Size, starts_in: Size) {
  expect next + wait_for_check(edit agent, 0, within: 100) == starts_in
  expect agent.chosen == option and agent.phase() == :checking
}

test "an agent's own check starts once its wait and then its delay are over" {
  var agent = after_round(19)
  stay(edit agent, 4, rounds: 1)
  expect_a_check(edit agent, 0, next: 21, starts_in: 25)
}

test "no check starts if nothing deserves one by the time that the delay is over" {
  var agent = after_round(19)
  stay(edit agent, 4, rounds: 1)
  for _ in 21..=200 { expect play(edit agent, 0, :reward(9.0)) == 2 }
}

test "collisions count towards a delay, but the check waits for their run to end" {
  (last_collision, starts_in) = each((12, 15), (16, 18))
  var agent = after_round(9)
  agent.request_check(1)
  expect play(edit agent, 4, :collision) == 2
  for _ in 11..=last_collision { expect play(edit agent, 0, :collision) == 2 }
  expect_a_check(edit agent, 1, next: last_collision + 1, starts_in)
}

test "choosing again in the round of a request draws no delay" {
  var agent = after_round(9)
  expect agent.choose(0) == 2
  agent.request_check(1)
  expect play(edit agent, 17, :reward(4.0)) == 2
  stay(edit agent, 2, rounds: 1)
  expect_a_check(edit agent, 1, next: 12, starts_in: 14)
}

test "giving up the held option drops a request's delay" {
  var agent = after_round(9)
  agent.request_check(1)
  expect play(edit agent, 17, :collision) == 2
  for _ in 11..=17 { expect play(edit agent, 0, :collision) == 2 }
  settle_on_option_2(edit agent)
  agent.request_check(1)
  expect_a_check(edit agent, 1, next: 21, starts_in: 22)
}

test "the round back from a check counts towards the next one's delay" {
  var agent = after_round(9)
  agent.request_check(1)
  expect_a_check(edit agent, 1, next: 10, starts_in: 11)
  agent.observe(:collision)
  agent.request_check(0)
  expect_a_check(edit agent, 0, next: 12, starts_in: 13)
}

test "moving drops the delay of the agent's own check" {
  var agent = after_round(19)
  stay(edit agent, 7, rounds: 1)
  agent.request_check(1)
  expect_a_check(edit agent, 1, next: 21, starts_in: 22)
  for reward in [8.0, 4.5, 4.5] {
    expect agent.held_option() == 2 and play(edit agent, 0, :reward(reward)) == 1
  }

  expect agent.held_option() == 1 and agent.mean_reward(1) == 4.5
  expect_a_check(edit agent, 0, next: 25, starts_in: 36)
}
