// Large groups in which every agent wants the same option, or is asked for it. The best option is
// always the last.

import chairs { Settings }
import ./advice { Margins, UpTo20, advised }
import ./world { World, ask, rising_world }

// The last few options always pay 2, and the rest always pay 1.
fn tied_world(options: Size, seed: Int, better: Size = 1) -> World {
  means = List.filled(options - better, 1.0) + List.filled(better, 2.0)
  World.new(means, seed, :spread(0.0))
}

fn World.best(self) -> Size { @means.size - 1 }

fn World.best_holder(self) -> Size? { @agents.find_where(agent => agent.held_option() == @best()) }

fn World.has_best_taken(self) -> Bool { @best_holder() is not none }

// Over ten runs of 100,000 rounds, under 1 round in 100 is unsettled, or leaves the best vacant.
fn expect_to_rest(count: Size, settings: Settings, favorite_bonus: F64 = 0.0) {
  var unsettled = 0.0, vacant = 0
  for seed in 0..10 {
    empty = World { ..tied_world(settings.options, seed), favorite_bonus }
    var world = empty.with_group(count, settings, 20_000)
    for _ in 0..100_000 {
      unsettled += world.run_and_watch(1)
      if not world.has_best_taken() { vacant += 1 }
    }
  }

  expect unsettled < 10_000.0 and vacant < 10_000
}

test "with the defaults, a large group that all wants one option comes to rest" {
  set_time_limit(300s)
  count = each(100, 200)
  expect_to_rest(count, advised(count))
}

test "a crowd that wants one option rests at the least advised interval and collision limit" {
  set_time_limit(120s)
  expect_to_rest(30, Settings { ..advised(30), check_interval: 50, collision_limit: 5 })
}

test "a crowd that wants one option rests if each agent has its own favorite among the others" {
  set_time_limit(120s)
  expect_to_rest(100, advised(200), favorite_bonus: 0.5)
}

test "with a long confirmation, someone still takes the option that all want" {
  set_time_limit(120s)
  expect_to_rest(50, Settings { ..advised(each(50, 200)), confirm_rounds: 20 })
}

fn fifty_on_a_ladder(seed: Int, confirm_rounds: Size = 3) -> World {
  rising_world(200, seed).with_group(50, Settings { ..advised(200), confirm_rounds }, 20_000)
}

// For each agent, a round of its own below `period`.
fn World.draw_turns(edit self, period: Size) -> List<Int> {
  List.filled_by(@agents.size, _ => @rng.below(period))
}

// Asks the agents whose turn it is to check an option.
fn World.ask_in_turn(edit self, turns: [Int], round: Int, option: Size) {
  for at, turn in turns {
    if turn == round { ask(edit @agents[at], option) }
  }
}

// Whether the best option's holder keeps it, when each agent is asked for it within some rounds.
fn World.survives_late_news(edit self, within: Size, rounds: Size) -> Bool {
  holder = @best_holder() else panic("the best option is held")
  turns = @draw_turns(within)
  for round in 0..rounds {
    @ask_in_turn(turns, round, @best())
    _ = @run(1)
    if @agents[holder].held_option() != @best() { return false }
  }

  true
}

// How long the best option stays vacant once its holder leaves, up to 20,000 rounds. With a
// `period`, each agent is asked for it once in every so many.
fn World.rounds_to_refill(edit self, period: Size?) -> Int {
  expect @has_best_taken()
  @remove_best_placed()
  turns = if period is some(rounds) { @draw_turns(rounds) } else { [] }
  for round in 0..20_000 {
    if @has_best_taken() { return round }
    if period is some(rounds) { @ask_in_turn(turns, round % rounds, @best()) }
    _ = @run(1)
  }

  20_000
}

test "late news of a vacancy seldom unseats the option's holder" {
  set_time_limit(300s)
  var kept = 0
  for seed in 0..100 {
    var world = fifty_on_a_ladder(seed)
    if world.survives_late_news(within: 20, rounds: 1020) { kept += 1 }
  }

  expect kept >= 95
}

test "in a large group, a requested check starts within 500 rounds, even if it's asked for again" {
  set_time_limit(120s)
  var world = fifty_on_a_ladder(each(0..10))
  asks_again = each(false, true)
  worst = world.agents.find_min_by(agent => agent.held_option() else 0) else panic("there are some")
  expect world.reaches(now => now.agents[worst].phase() == :settled, 3)
  world.agents[worst].request_check(199)

  var rounds = 1
  while world.agents[worst].choose(world.rng.next()) != 199 {
    _ = world.run(1)
    if asks_again { world.agents[worst].request_check(199) }
    rounds += 1
    expect rounds <= 500
  }

  expect world.agents[worst].phase() == :checking
}

test "a vacancy that every agent keeps being asked for is taken, despite a long confirmation" {
  var world = fifty_on_a_ladder(each(0..10), confirm_rounds: 20)
  expect world.rounds_to_refill(period: 100) <= 2000
}

test "a stray request in each check interval doesn't keep a large group from a vacancy" {
  settings = Settings { ..advised(50), confirm_rounds: 20 }
  var world = tied_world(50, each(0..5)).with_group(50, settings, 20_000)
  for best_leaves in [false, true] {
    if best_leaves { world.remove_best_placed() }
    turns = world.draw_turns(100)
    for round in 0..5000 {
      world.ask_in_turn(turns, round % 100, 0)
      _ = world.run(1)
    }

    expect world.has_best_taken()
  }
}

test "with no requests, a large group still takes a vacancy soon" {
  set_time_limit(120s)
  (confirm_rounds, median) = each((3, 100), (20, 300))
  var rounds = List<Int>()
  for seed in 0..40 {
    var world = fifty_on_a_ladder(seed, confirm_rounds)
    rounds.push(world.rounds_to_refill(period: none))
  }

  expect rounds.sorted()[20] <= median and rounds.all(taken => taken <= 2000)
}

type Large = Int where 12 <= it <= 60
type OneToFour = Int where 1 <= it <= 4

data Crowd {
  count: Large,
  spare_options: UpTo20,
  better: OneToFour,
  has_favorites: Bool,
  seed: u32,
}

fn Crowd.explored(self, margins: Margins) -> World {
  var world = tied_world(@count + @spare_options, @seed, @better)
  if @has_favorites { world.favorite_bonus = 0.5 }
  world.with_group(@count, margins.settings(world.means.size), 0)
}

// The seed is drawn too, so the limits are far beyond what an unlucky run needs.
test "with any advised settings, a crowd that wants the same few options rests, and takes them" (
  margins: Margins,
  crowd: Crowd,
) {
  set_time_limit(120s)
  var world = crowd.explored(margins)
  expect world.reaches(now => now.is_shared_out() and now.has_best_taken(), 20_000)
  expect world.run_and_watch(10_000) < 0.1
  expect world.reaches(now => now.has_best_taken(), 5000)
  expect world.rounds_to_refill(period: none) < 20_000
}

type Period = Int where 1 <= it <= 200

test "a crowd rests and takes the best option if all are asked for it, however often" (
  margins: Margins,
  crowd: Crowd,
  period: Period,
) {
  set_time_limit(120s)
  var world = crowd.explored(margins), unsettled = 0.0
  expect world.reaches(now => now.is_shared_out() and now.has_best_taken(), 20_000)
  turns = world.draw_turns(period)
  for round in 0..10_000 {
    world.ask_in_turn(turns, round % period, world.best())
    unsettled += world.run_and_watch(1)
  }

  expect unsettled < 1000.0
  expect world.reaches(now => now.has_best_taken(), 5000)
  expect world.rounds_to_refill(period) < 20_000
}
