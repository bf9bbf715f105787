// How long one agent delays its checks, for the crowd that it has counted.

import chairs { Agent, Settings }
import ./solo { play, stay, wait_for_check }

fn settings_for(agents: Size) -> Settings {
  Settings { options: agents, explore_rounds: 1000 * agents, trusted_rewards: 1 }
}

// An agent that has counted one agent for each option, and has just settled on option `better`.
// Each option pays less than the one before, so that many deserve a check.
fn settled(settings: Settings, better: Size = 1) -> Agent {
  var agent = Agent.new(settings)
  for option in 0..settings.options { _ = play(edit agent, u64(option), :reward(-F64(option))) }
  while agent.phase() == :exploring { _ = play(edit agent, 0, :collision) }
  while agent.phase() == :seeking { _ = play(edit agent, u64(better), :reward(-F64(better))) }
  expect agent.estimated_agents() == settings.options and agent.held_option() == better
  agent
}

// The longest that the agent stays for a check of its own, whichever number draws the delay.
fn longest_own_wait(agent: Agent) -> Size {
  // The number 0 draws a wait of the whole interval.
  var due = copy agent
  stay(edit due, 0, rounds: agent.settings.check_interval)

  var longest = 0
  for random in 0..1000 {
    var delayed = copy due
    longest = max(longest, wait_for_check(edit delayed, u64(random), within: 1000))
  }

  agent.settings.check_interval + longest
}

test "the longest wait for an agent's own check grows with the crowd, as README.md says" {
  (agents, confirm_rounds, collision_limit, check_interval, longest) = each(
    (10, 3, 8, 100, 100),
    (10, 3, 1, 100, 100),
    (10, 3, 5, 99, 216),
    (10, 4, 8, 100, 108),
    (11, 3, 8, 100, 100),
    (11, 3, 5, 100, 240),
    (50, 3, 8, 100, 441),
    (50, 3, 50, 100, 441),
    (50, 3, 8, 500, 500),
    (30, 3, 5, 50, 696),
    (12, 20, 8, 100, 660),
  )

  settings = Settings { ..settings_for(agents), confirm_rounds, collision_limit, check_interval }
  expect longest_own_wait(settled(settings)) == longest
}

test "the more options deserve a check, the less it's delayed" {
  (better, longest) = each((2, 220), (4, 110), (5, 100), (49, 100))
  expect longest_own_wait(settled(settings_for(50), better)) == longest
}

test "a requested check waits for up to the longest delay, which small groups don't have" {
  (agents, confirm_rounds, collision_limit, check_interval, shortest, longest) = each(
    (10, 3, 8, 100, 0, 0),
    (10, 3, 1, 100, 0, 0),
    (10, 2, 8, 500, 0, 0),
    (10, 3, 8, 99, 1, 81),
    (10, 4, 8, 100, 1, 108),
    (11, 3, 8, 100, 1, 90),
    (50, 3, 8, 100, 1, 441),
    (30, 3, 5, 50, 1, 696),
  )

  settings = Settings { ..settings_for(agents), confirm_rounds, collision_limit, check_interval }
  agent = settled(settings, better: each(0, 9))
  var waits = List<Size>()
  for random in 0..1000 {
    var asked = copy agent
    asked.request_check(5)
    waits.push(wait_for_check(edit asked, u64(random), within: 1000))
    expect asked.chosen == 5
  }

  expect waits.min() == shortest and waits.max() == longest
}

test "asking again, for any option, doesn't put a check off" {
  var agent = settled(settings_for(50))
  agent.request_check(5)

  // The first number draws a delay of 200 rounds.
  for round in 0..200 {
    expect agent.choose(199 + u64(round)) == 1
    agent.request_check(5 + round % 2)
    stay(edit agent, 0, rounds: 1)
    agent.request_check(7)
  }

  expect agent.choose(440) == 7
}

test "the delay of an agent's own check runs on through a requested one" {
  var agent = settled(settings_for(50))
  stay(edit agent, 0, rounds: 100)
  stay(edit agent, 299, rounds: 1)

  // That left 299 rounds of the delay, and this takes 50 of them.
  agent.request_check(5)
  expect wait_for_check(edit agent, 49, within: 1000) == 50
  _ = play(edit agent, 0, :collision)
  expect wait_for_check(edit agent, 0, within: 1000) == 249 and agent.chosen == 0
}

test "the largest settings and random numbers work in a crowd" {
  most = 1 << 56
  var agent = settled(Settings { ..settings_for(50), collision_limit: most, check_interval: most })
  agent.request_check(5)
  expect wait_for_check(edit agent, u64.max_value(), within: 1000) <= 441
}
