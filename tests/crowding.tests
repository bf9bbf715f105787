// Large groups in which every agent wants the same option. The best option is always the last.

import chairs { Settings }
import ./limits { Margins, UpTo20 }
import ./world { World }

// The last few options always pay 2, and the rest always pay 1.
fn tied_world(options: Size, seed: Int, better: Size = 1) -> World {
  means = List.filled(options - better, 1.0) + List.filled(better, 2.0)
  World.new(means, seed, :spread(0.0))
}

fn World.has_best_taken(self) -> Bool { @has_holder(@means.size - 1) }

// The agents start together, explore, and play 20,000 more rounds.
fn World.start(edit self, count: Size, settings: Settings) {
  @join(count, settings)
  _ = @run(settings.explore_rounds + 20_000)
}

fn advised(options: Size) -> Settings { Settings { options, explore_rounds: 200 * options } }

// Over ten runs of 100,000 rounds, under 1 round in 100 is unsettled, or leaves the best vacant.
fn expect_to_rest(count: Size, settings: Settings, favorite_bonus: F64 = 0.0) {
  var unsettled = 0.0, vacant = 0
  for seed in 0..10 {
    var world = World { ..tied_world(settings.options, seed), favorite_bonus }
    world.start(count, settings)
    for _ in 0..100_000 {
      unsettled += world.run_and_watch(1)
      if not world.has_best_taken() { vacant += 1 }
    }
  }

  expect unsettled < 10_000.0 and vacant < 10_000
}

test "with the defaults, a large group that all wants one option comes to rest" {
  set_time_limit(300s)
  count = each(100, 200)
  expect_to_rest(count, advised(count))
}

test "it also does with the shortest advised interval and the lowest advised collision limit" {
  set_time_limit(120s)
  expect_to_rest(30, Settings { ..advised(30), check_interval: 50, collision_limit: 5 })
}

test "it also does if each agent has a favorite of its own among the other options" {
  set_time_limit(120s)
  expect_to_rest(100, advised(200), favorite_bonus: 0.5)
}

test "with a long confirmation, someone still takes the option that all want" {
  set_time_limit(120s)
  expect_to_rest(50, Settings { ..advised(each(50, 200)), confirm_rounds: 20 })
}

type Large = Int where 12 <= it <= 60
type Few = Int where 1 <= it <= 4

data Crowd { count: Large, spare_options: UpTo20, better: Few, has_favorites: Bool, seed: u32 }

fn Crowd.explored(self, margins: Margins) -> World {
  var world = tied_world(@count + @spare_options, @seed, @better)
  if @has_favorites { world.favorite_bonus = 0.5 }
  settings = margins.settings(world)
  world.join(@count, settings)
  _ = world.run(settings.explore_rounds)
  world
}

// The seed is drawn too, so the limits are far beyond what an unlucky run needs.
test "with any advised settings, a crowd that wants the same few options rests, and takes them" (
  margins: Margins,
  crowd: Crowd,
) {
  var world = crowd.explored(margins)
  expect world.reaches(now => now.is_shared_out() and now.has_best_taken(), 20_000)
  expect world.run_and_watch(10_000) < 0.1
  world.agents.retain(agent => agent.held_option() != world.means.size - 1)
  expect world.reaches(now => now.has_best_taken(), 20_000)
}
