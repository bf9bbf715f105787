// Groups whose agents are asked to check options. The seeds are fixed.

import chairs { Agent }
import ./advice { advised }
import ./world { World, ask, rising_world, six_chances }

fn settled_group(count: Size, options: Size, seed: Int) -> World {
  var world = rising_world(options, seed)
  world.join(count, advised(options))
  expect world.reaches(now => now.is_at_its_best(), 30_000)
  world
}

fn is_at_rest(world: World) -> Bool {
  world.agents.all(agent => agent.phase() == :settled and agent.collisions_in_a_row() == 0)
}

test "agents that start on one vacancy in the same round collide, and each goes back to its own" {
  var world = settled_group(each(3..=6), 6, each(0..5))
  world.remove_best_placed()
  expect is_at_rest(world)
  before = world.agents.map(agent => agent.held_option())
  for edit agent in world.agents { agent.request_check(5) }
  expect world.run(1) == 1.0 and is_at_rest(world)
  expect world.run(50) == 0.0 and world.agents.map(agent => agent.held_option()) == before
}

data Reminder { round: Int, agent: Size, option: Size }

// Takes away the best placed agent, and returns how many rounds the rest take to move up. With a
// `delay`, they hear of each option that's vacated. Those to whom it looks better are asked to
// check it, each after a random number of rounds below that.
fn rounds_to_move_up(edit world: World, delay: Size?) -> Int {
  var held = world.held(), reminders = List<Reminder>()
  world.remove_best_placed()
  for round in 0..30_000 {
    if world.is_at_its_best() { return round }
    if delay is some(limit) {
      for option in held.filter(was_held => not world.held().has(was_held)) {
        for agent in 0..world.agents.size {
          reminders.push(Reminder { round: round + world.rng.below(limit), agent, option })
        }
      }
    }

    for due in reminders.filter(reminder => reminder.round == round) {
      edit agent = world.agents[due.agent]
      if looks_better(agent, due.option) { ask(edit agent, due.option) }
    }

    held = world.held()
    _ = world.run(1)
  }

  panic("the group never moved up")
}

fn looks_better(agent: Agent, option: Size) -> Bool {
  held = agent.held_option() else return false
  agent.mean_reward(option) is some(mean) and agent.mean_reward(held) is some(own) and mean > own
}

fn median_rounds_to_move_up(delay: Size?) -> Int {
  var rounds = List<Int>()
  for seed in 0..61 {
    var world = settled_group(10, 40, seed)
    rounds.push(rounds_to_move_up(edit world, delay))
  }

  rounds.sorted()[rounds.size / 2]
}

test "requests speed up a group's moving up, if they're spread over some rounds" {
  expect median_rounds_to_move_up(delay: none) > 250
  expect median_rounds_to_move_up(delay: 1) > 200
  expect median_rounds_to_move_up(delay: 20) < 60
}

// Plays some rounds in which agents are asked for any option, about once in every `gap` rounds.
// Returns the share of rounds after which some agent had no option to itself.
fn run_with_stray_requests(edit world: World, rounds: Size, gap: Size) -> F64 {
  var unsettled = 0.0
  for _ in 0..rounds {
    for edit agent in world.agents {
      if world.rng.below(gap) == 0 { ask(edit agent, world.rng.below(world.means.size)) }
    }

    unsettled += world.run_and_watch(1)
  }

  unsettled / F64(rounds)
}

test "a stray request in each check interval leaves a group settled, and it still moves up" {
  var world = settled_group(each(3, 6), 6, each(0..5))
  expect run_with_stray_requests(edit world, 5000, gap: 100) < 0.001
  world.remove_best_placed()
  _ = run_with_stray_requests(edit world, 2000, gap: 100)
  expect world.is_at_its_best()
}

test "an agent that's asked for a neighbor's option in every round leaves the group settled" {
  var unsettled = 0.0
  for seed in 0..20 {
    var world = World.new(six_chances, seed).with_group(3, advised(6), 20_000)
    option = world.agents[1].held_option() else panic("the group has settled")
    for _ in 0..10_000 {
      ask(edit world.agents[0], option)
      unsettled += world.run_and_watch(1)
    }
  }

  expect unsettled / 200_000.0 < 0.01
}

test "six agents mostly stay settled, however often they get stray requests" {
  (gap, limit) = each((5, 0.01), (1, 0.1))
  var total = 0.0
  for seed in 0..20 {
    var world = World.new(six_chances, seed).with_group(6, advised(6), 20_000)
    total += run_with_stray_requests(edit world, 10_000, gap)
  }

  expect total / 20.0 < limit
}

test "requests in every other round let a group rest" {
  var world = settled_group(6, 6, each(0..3))
  expect run_with_stray_requests(edit world, 5000, gap: 2) < 0.05
}

test "an agent that's asked before each wait is over makes no checks of its own" {
  var world = settled_group(2, 6, each(0..3))
  world.remove_best_placed()
  for _ in 0..100 {
    world.agents[0].request_check(0)
    _ = world.run(50)
  }

  expect world.held() == [4]
}
