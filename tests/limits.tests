// Which settings let a group stay on different options and move up, and which don't. README.md
// gives these limits, so change it if they change.

import chairs { Settings }
import ./advice { Margins, UpTo20, UpTo80, advised }
import ./world { World, rising_world, six_chances }

// The share of rounds in which one of six agents on six options has no option to itself, over ten
// runs.
fn unsettled_share(settings: Settings) -> F64 {
  var total = 0.0
  for seed in 0..10 {
    var world = World.new(six_chances, seed).with_group(6, settings, 3000)
    total += world.run_and_watch(5000)
  }

  total / 10.0
}

// In how many runs the others have moved up, some rounds after the best option is vacated.
fn runs_that_move_up(settings: Settings, rounds: Size, out_of: Size) -> Size {
  var runs = 0
  for seed in 0..out_of {
    var world = World.new(six_chances, seed).with_group(6, settings, 3000)
    world.remove_best_placed()
    _ = world.run(rounds)
    if world.is_at_its_best() { runs += 1 }
  }

  runs
}

test "at the edges of the advised settings, agents stay on different options and move up" {
  (check_interval, confirm_rounds) = each((50, 3), (50, 10), (100, 3), (400, 3), (400, 80))
  settings = Settings {
    ..advised(6),
    check_interval,
    confirm_rounds,
    collision_limit: each(5, 50),
    trusted_rewards: each(30, 1_000_000),
  }

  expect unsettled_share(settings) == 0.0
  expect runs_that_move_up(settings, 50 * check_interval, out_of: 10) == 10
}

data Group { early: UpTo20, late: UpTo20, spare_options: UpTo20, seed: u32 }

fn Group.options(self) -> Size { 2 + @early + @late + @spare_options }

// The seed is drawn too, so the limits on rounds are far beyond what an unlucky run needs.
fn Group.expect_to_settle_and_move_up(self, settings: Settings) {
  var world = rising_world(@options(), @seed)
  for arrivals in [2 + @early, @late] {
    world.join(arrivals, settings)
    _ = world.run(settings.explore_rounds)
    expect world.reaches(now => now.is_shared_out(), 5000)
  }

  world.remove_best_placed()
  expect world.reaches(now => now.is_at_its_best(), 40 * settings.options * settings.check_interval)
}

test "with any advised settings, agents that arrive in two waves settle and move up" (
  margins: Margins,
  group: Group,
) {
  group.expect_to_settle_and_move_up(margins.settings(group.options()))
}

test "with any advised window and stale age, agents that arrive in two waves settle and move up" (
  margins: Margins,
  group: Group,
  window_margin: UpTo80?,
  age_margin: u16?,
) {
  settings = margins.settings(group.options())
  least_age = 3 * settings.options * settings.check_interval
  window = window_margin.map(margin => 50 + margin)
  stale_age = age_margin.map(margin => least_age + Int(margin))
  group.expect_to_settle_and_move_up(Settings { ..settings, window, stale_age })
}

test "at the tightest advised settings, a large group is unsettled in under 1 round in 100" {
  var total = 0.0
  for seed in 0..10 {
    settings = Settings { ..advised(30), check_interval: 50, collision_limit: 5 }
    var world = rising_world(30, seed).with_group(30, settings, 3000)
    total += world.run_and_watch(5000)
  }

  expect total / 10.0 < 0.01
}

test "a large group settles even if confirming takes many rounds" {
  settings = Settings { ..advised(30), confirm_rounds: 20 }
  var world = rising_world(30, each(0..5)).with_group(30, settings, 2000)
  expect world.held().size == 30 and world.is_shared_out()
}

test "frequent checks seldom unseat agents, but make a sixth of all choices collide" {
  settings = Settings { ..advised(6), check_interval: 2 }
  expect unsettled_share(settings) < 0.001

  var world = World.new(six_chances, 0).with_group(6, settings, 3000)
  expect 0.14 < world.run(5000) < 0.19
}

test "with a low collision limit, other agents' checks unseat an agent" {
  expect 0.33 < unsettled_share(Settings { ..advised(6), collision_limit: 1 }) < 0.43
  expect 0.005 < unsettled_share(Settings { ..advised(6), collision_limit: 2 }) < 0.02
}

test "with one confirming round, agents take options whose holders are away on a check" {
  expect 0.003 < unsettled_share(Settings { ..advised(6), confirm_rounds: 1 }) < 0.015
}

test "when confirming outlasts the wait between checks, agents are slow to move up" {
  runs = runs_that_move_up(Settings { ..advised(6), confirm_rounds: 300 }, 5000, out_of: 100)
  expect 75 <= runs <= 90
}

// In how many of twenty runs a lone agent that hardly explores ends up on the better option.
fn runs_that_find_the_best(trusted_rewards: Size) -> Size {
  var runs = 0
  for seed in 0..20 {
    settings = Settings { options: 2, explore_rounds: 2, trusted_rewards }
    world = World.new([0.3, 0.6], seed).with_group(1, settings, 19_998)
    if world.is_at_its_best() { runs += 1 }
  }

  runs
}

test "an agent that trusts too few rewards can overlook a better vacancy for good" {
  expect runs_that_find_the_best(trusted_rewards: 30) == 20
  expect runs_that_find_the_best(trusted_rewards: 1) <= 16
}
