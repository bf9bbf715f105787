// Several agents act in the same rounds. The seeds are fixed, so each test always plays the same.

import chairs { Settings }
import ./advice { advised }
import ./world { World, six_chances }

const best_first = [3, 1, 5, 0, 4, 2]
const thorough = Settings { options: 6, explore_rounds: 4000 }

fn best(count: Size) -> List<Int> { best_first[..count].sorted() }

test "agents count each other, and settle on the best options" {
  count = each(1..=6)
  world = World.new(six_chances, each(0..10)).with_group(count, thorough, 1000)
  expect world.agents.all(agent => agent.estimated_agents() == count)
  expect world.held() == best(count)
}

test "with the advised exploring, agents count nearly right, and still settle on the best options" {
  count = each(1..=6)
  world = World.new(six_chances, each(0..20)).with_group(count, advised(6), 1000)
  expect world.agents.all(agent => (agent.estimated_agents() - count).abs() <= 1)
  expect world.held() == best(count)
}

test "agents that count too few rivals still end up on different options" {
  settings = Settings { options: 6, explore_rounds: 2 }
  world = World.new(six_chances, each(0..30)).with_group(6, settings, 1998)
  expect world.held() == best(6)
}

test "with too many agents, the extra ones keep looking" {
  settings = Settings { options: 6, explore_rounds: 500 }
  world = World.new(six_chances, each(0..10)).with_group(8, settings, 2500)
  expect world.held() == best(6)
  expect world.agents.count(agent => agent.phase() == :seeking) == 2
}

test "when an agent leaves, the others move up" {
  settings = each(advised(6), thorough)
  var world = World.new(six_chances, each(0..10)).with_group(4, settings, 1000)
  leaver = each(best_first[..3])
  world.agents.retain(agent => agent.held_option() != leaver)
  _ = world.run(3000)
  expect world.held() == best(3)
}

test "a latecomer takes the best free option, and unseats nobody" {
  settings = each(advised(6), thorough)
  var world = World.new(six_chances, each(0..20)).with_group(3, settings, 1000)
  before = world.agents.map(agent => agent.held_option())
  world.join(1, settings)
  _ = world.run(settings.explore_rounds + 3000)
  expect world.agents[..3].map(agent => agent.held_option()) == before
  expect world.held() == best(4)
}

test "a latecomer finds the best option when it's vacated, though it has hardly seen it pay" {
  settings = each(advised(6), thorough)
  var world = World.new(six_chances, each(0..20)).with_group(1, settings, 100)
  world.join(1, settings)
  _ = world.run(settings.explore_rounds + 1000)
  _ = world.agents.remove(0)
  _ = world.run(3000)
  expect world.held() == best(1)
}

test "settled agents seldom collide, and their checks unseat nobody" {
  settings = each(advised(6), thorough)
  var world = World.new(six_chances, each(0..10)).with_group(5, settings, 1000)
  before = world.agents.map(agent => agent.held_option())
  expect world.run(5000) < 0.03
  expect world.agents.map(agent => agent.held_option()) == before
}

test "agents that settle together on little data seldom take an absent holder's option" {
  var unseated = 0
  for seed in 0..40 {
    var world = World.new(six_chances, seed)
    world.join(4, Settings { ..advised(6), explore_rounds: 2 })
    for _ in 0..2000 {
      holders = world.held().size
      _ = world.run(1)
      if world.held().size < holders { unseated += 1 }
    }
  }

  expect unseated <= 4
}
