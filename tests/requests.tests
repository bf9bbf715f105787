// What one agent does when it's asked to check an option.

import chairs { Agent, Outcome, Phase, RequestRefusal, Settings }
import sim
import ./solo { panics, play }
import ./world { ask }

const three_options = Settings { options: 3, explore_rounds: 3 }

// Plays rounds in which the agent has to choose option 0, which pays 5.
fn stay_home(edit agent: Agent, rounds: Size) {
  for _ in 0..rounds { expect play(edit agent, 0, :reward(5.0)) == 0 }
}

// While it explores, the options pay 5, 1 and 4. It settles on 0 after round 6.
fn after_round(last: Size, settings: Settings = three_options) -> Agent {
  var agent = Agent.new(settings)
  for option, reward in [5.0, 1.0, 4.0].first_items(last) {
    expect play(edit agent, u64(option), :reward(reward)) == option
  }

  stay_home(edit agent, max(last - 3, 0))
  agent
}

// The agent stays for a whole wait, and then checks option 1 of its own accord.
fn expect_a_new_wait(edit agent: Agent) {
  expect agent.phase() == :settled
  stay_home(edit agent, 100)
  expect agent.choose(0) == 1 and agent.phase() == :checking
}

test "left alone, the agent first checks in round 107" {
  var agent = after_round(6)
  expect_a_new_wait(edit agent)
}

test "a requested check starts in the next round, and moves the agent to a better vacancy" {
  var agent = after_round(7)
  agent.request_check(2)
  expect agent.phase() == :settled
  for _ in 8..=9 { expect play(edit agent, 0, :reward(9.0)) == 2 }
  expect agent.phase() == :checking and agent.held_option() == 0
  expect play(edit agent, 0, :reward(9.0)) == 2
  expect agent.phase() == :settled and agent.held_option() == 2
  expect agent.mean_reward(2) == 7.75 and agent.reward_count(2) == 4
}

test "a collision ends a requested check, and a new wait follows" {
  var agent = after_round(7)
  agent.request_check(2)
  expect play(edit agent, 0, :collision) == 2
  expect agent.held_option() == 0 and agent.reward_count(2) == 1
  expect_a_new_wait(edit agent)
}

test "an option that deserves no check gets one on request, and only one" {
  var agent = after_round(7, Settings { ..three_options, trusted_rewards: 1 })
  agent.request_check(1)
  expect play(edit agent, 0, :reward(3.0)) == 1
  expect agent.mean_reward(1) == 2.0 and agent.phase() == :settled
  stay_home(edit agent, 1000 - 8)
}

test "an accepted request replaces an earlier one, and a refused one doesn't" {
  var agent = after_round(7)
  agent.request_check(1)
  agent.request_check(2)
  expect agent.request_check(0) fails :already_held
  expect play(edit agent, 0, :collision) == 2
  expect agent.held_option() == 0 and agent.reward_count(2) == 1
  expect_a_new_wait(edit agent)
}

test "a round whose option has been chosen keeps it" {
  var agent = after_round(7)
  expect agent.choose(0) == 0
  agent.request_check(2)
  expect play(edit agent, 0, :reward(5.0)) == 0 and agent.reward_count(0) == 6
  expect agent.choose(0) == 2
}

test "a request is refused while exploring or seeking, and isn't kept for later" {
  var agent = after_round(2)
  expect agent.request_check(1) fails :wrong_phase
  expect agent.choose(2) == 2
  agent.observe(:reward(4.0))
  stay_home(edit agent, 1)
  expect agent.request_check(1) fails :wrong_phase
  stay_home(edit agent, 2)
  expect_a_new_wait(edit agent)
}

test "during a check, even a request for the held option is refused because of the phase" {
  var agent = after_round(7)
  agent.request_check(2)
  expect agent.choose(0) == 2
  for _ in 8..=10 {
    for option in 0..3 { expect agent.request_check(option) fails :wrong_phase }
    expect play(edit agent, 0, :reward(9.0)) == 2
  }

  expect agent.phase() == :settled and agent.held_option() == 2 and agent.choose(0) == 2
}

test "asking for an option that doesn't exist panics in any phase, as it does for its mean" {
  sim.allow_panics(1)
  (round, phase) = each((2, Phase.exploring), (4, :seeking), (7, :settled), (106, :checking))
  var agent = after_round(round)
  if phase == :checking { _ = agent.choose(0) }
  expect agent.phase() == phase
  option = each(2, 3)
  has_panicked = panics(() => {
    var asked = copy agent
    ask(edit asked, option)
  })

  expect has_panicked == (option == 3)
}

test "a requested check waits for a run of collisions to end" {
  var agent = after_round(7)
  expect agent.choose(0) == 0
  asked_after = each(0..7)
  for so_far in 0..7 {
    if so_far == asked_after { agent.request_check(2) }
    expect agent.collisions_in_a_row() == so_far and play(edit agent, 0, :collision) == 0
  }

  stay_home(edit agent, 1)
  expect agent.choose(0) == 2
}

test "requests don't keep an agent from giving up its option, which drops them" {
  var agent = after_round(7)
  for _ in 0..8 {
    expect agent.choose(0) == 0
    agent.request_check(2)
    agent.observe(:collision)
  }

  expect agent.phase() == :seeking
  stay_home(edit agent, 3)
  expect_a_new_wait(edit agent)
}

test "a request takes the place of a check that's due" {
  var agent = after_round(106)
  agent.request_check(2)
  expect play(edit agent, 0, :collision) == 2
  expect_a_new_wait(edit agent)
}

test "a requested check can come straight after settling, or after a move" {
  var agent = after_round(6)
  agent.request_check(2)
  for _ in 7..=9 { expect play(edit agent, 0, :reward(9.0)) == 2 }
  agent.request_check(1)
  expect agent.held_option() == 2 and agent.choose(0) == 1
}

test "after any check that doesn't move it, the agent spends a round on its own option" {
  is_requested = each(false, true)
  var agent = after_round(if is_requested { 6 } else { 106 })
  if is_requested { agent.request_check(1) }
  outcome = each(Outcome.collision, :reward(1.0))
  expect play(edit agent, 0, outcome) == 1
  for option in [2, 2, 1] {
    agent.request_check(option)
    stay_home(edit agent, 1)
    expect play(edit agent, 0, outcome) == option
  }

  expect_a_new_wait(edit agent)
}

test "an agent that's asked in every round is back on its own option in every other one" {
  var agent = after_round(7)
  for _ in 0..200 {
    agent.request_check(2)
    expect play(edit agent, 0, :collision) == 2
    agent.request_check(2)
    stay_home(edit agent, 1)
  }
}

test "each refusal says why" {
  expect "{RequestRefusal.wrong_phase}" == "the agent is exploring, seeking or already checking"
  expect "{RequestRefusal.already_held}" == "the agent already holds that option"
}
