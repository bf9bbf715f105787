// Groups on other kinds of options, with the default settings and the advised exploring.

import ./advice { advised }
import ./world { World }

// Has some agents join together, and expects them to take the best options. One of them then
// leaves, and the rest should move up. Each of the two gets the same number of rounds.
fn expect_to_settle_and_move_up(empty: World, count: Size, rounds: Size) {
  var world = empty.with_group(count, advised(empty.means.size), rounds)
  expect world.is_at_its_best()

  world.remove_best_placed()
  _ = world.run(rounds)
  expect world.agents.size == count - 1 and world.is_at_its_best()
}

test "agents share out options of which some are tied" {
  world = World.new([1.0, 3.0, 1.0, 3.0, 2.0, 3.0], each(0..5), :spread(each(0.0, 0.5)))
  expect_to_settle_and_move_up(world, each(2..=6), 2000)
}

test "agents share out options that all pay the same on average" {
  world = World.new(List.filled(6, 0.5), each(0..10))
  expect_to_settle_and_move_up(world, each(2, 4, 6), 2000)
}

test "agents on options that always pay the same never collide again" {
  empty = World.new(List.filled(6, each(-1.0, 0.0, 0.1)), each(0..5), :spread(0.0))
  var world = empty.with_group(each(2, 6), advised(6), 1000)
  expect world.is_shared_out() and world.run(2000) == 0.0
}

test "agents take the least bad options when every reward is negative" {
  world = World.new([-6.0, -3.0, -8.0, -4.0, -7.0, -5.0], each(0..10), :spread(2.0))
  expect_to_settle_and_move_up(world, each(2, 4, 6), 2000)
}

test "the scale of the rewards makes no difference" {
  scale = each(1e-300, 1.0, 4e307)
  means = [1.0, -3.0, 3.0, 0.0, -1.0, 2.0].map(mean => mean * scale)
  world = World.new(means, each(0..5), :spread(scale))
  expect_to_settle_and_move_up(world, each(3, 6), 2000)
}

// Means that are one apart and on both sides of zero, in a scrambled order.
fn ladder(options: Size) -> List<F64> {
  List.filled_by(options, option => F64(option * 7 % options - options / 2))
}

test "agents share out two or three options" {
  (options, count) = each((2, 2), (3, 2), (3, 3))
  world = World.new(ladder(options), each(0..10), :spread(1.0))
  expect_to_settle_and_move_up(world, count, 2000)
}

test "one agent takes the only option" {
  var world = World.new([-1.0], 0, :spread(1.0))
  world.join(1, advised(1))
  expect world.run(1000) == 0.0 and world.held() == [0]
}

// A vacancy is one among many options to check, so these take longer.
test "agents share out many options" {
  (options, count) = each((40, 10), (40, 30), (40, 40), (200, 8))
  world = World.new(ladder(options), each(0..3), :spread(1.0))
  expect_to_settle_and_move_up(world, count, 15_000)
}

test "options that are too close to tell apart are still shared out" {
  empty = World.new([0.5, 0.52, 0.54, 0.56, 0.58, 0.6], each(0..10))
  world = empty.with_group(each(2, 4, 6), advised(6), 2000)
  expect world.is_shared_out()
}

// On very few options, a latecomer's exploring can unseat the others for a while.
test "agents that arrive one by one end up on different options" {
  options = each(2, 3, 6)
  var world = World.new(ladder(options), each(0..10), :spread(1.0))
  settings = advised(options)
  gap = each(1, settings.explore_rounds / 2, settings.explore_rounds + 100)
  for _ in 0..options {
    world.join(1, settings)
    _ = world.run(gap)
  }

  _ = world.run(settings.explore_rounds + 2000)
  expect world.is_shared_out()
}
