// What forgetting gains and costs a group. README.md gives these ranges and a few of these figures,
// so change it if they change.

import chairs { Settings }
import ./advice { advised }
import ./world { World, six_chances }

const forgets = Settings { ..advised(6), window: 100, stale_age: 2000 }

// A group's percentage of what the best options would pay, if nothing changes, if the best option
// stops paying, and if the worst one becomes the best.
data Scores { steady: F64 = 0.0, drop: F64 = 0.0, rise: F64 = 0.0 }

fn World.score_after(take self, option: Size, chance: F64, rounds: Size) -> F64 {
  var world = self
  world.means[option] = chance
  100.0 * world.run_and_score(rounds)
}

// A rise is scored over twice as many rounds.
fn mean_scores(worlds: [World], rounds: Size) -> Scores {
  var scores = Scores {}
  runs = F64(worlds.size)
  for world in worlds {
    best = world.means.find_max_by(mean => mean) else panic("there are options")
    worst = world.means.find_min_by(mean => mean) else panic("there are options")
    scores.steady += world.score_after(best, world.means[best], rounds) / runs
    scores.drop += world.score_after(best, 0.0, rounds) / runs
    scores.rise += world.score_after(worst, 1.0, 2 * rounds) / runs
  }

  scores
}

// Three agents on six options, over a hundred runs.
fn scores_on_six(settings: Settings) -> Scores {
  worlds = List.filled_by(100, seed => World.new(six_chances, seed).with_group(3, settings, 18_800))
  mean_scores(worlds, 10_000)
}

fn expect_about(scores: Scores, expected: (F64, F64, F64)) {
  expect scores.steady.is_near(expected.0, 1.0)
  expect scores.drop.is_near(expected.1, 1.0)
  expect scores.rise.is_near(expected.2, 1.0)
}

test "a group that forgets follows options that get worse or better, and loses little otherwise" {
  scores = scores_on_six(forgets)
  expect scores.steady >= 96.0 and scores.drop >= 94.0 and scores.rise >= 92.0
}

test "a window follows a drop, a stale age finds a rise, and short ones cost a steady group" {
  set_time_limit(120s)
  (window, stale_age, expected) = each(
    (none, none, (98.2, 78.2, 84.6)),
    (some(100), none, (98.2, 96.5, 84.6)),
    (none, some(2000), (98.1, 76.7, 95.3)),
    (some(100), some(2000), (98.0, 97.1, 95.6)),
    (some(3), some(2000), (94.2, 92.3, 94.7)),
    (some(100), some(100), (93.8, 93.5, 93.6)),
  )

  expect_about(scores_on_six(Settings { ..advised(6), window, stale_age }), expected)
}

test "on forty options, the stale age has to be longer" {
  set_time_limit(120s)
  (window, stale_age, expected) = each(
    (none, none, (97.6, 94.1, 94.7)),
    (some(100), some(2000), (89.4, 89.4, 90.1)),
    (some(100), some(12_000), (96.1, 95.9, 96.3)),
  )

  means = List.filled_by(40, option => 0.05 + 0.9 * F64(option) / 39.0)
  settings = Settings { ..advised(40), window, stale_age }
  worlds = List.filled_by(4, seed => World.new(means, seed).with_group(10, settings, 100_000))
  expect_about(mean_scores(worlds, 50_000), expected)
}

test "six agents that forget each hold an option of their own in 99 rounds of 100" {
  var total = 0.0
  for seed in 0..20 {
    var world = World.new(six_chances, seed).with_group(6, forgets, 8800)
    total += world.run_and_watch(10_000)
  }

  expect total / 20.0 <= 0.01
}

// The share of rounds in which a group is on the very best options, once it has had time to move up
// to the one that's vacated.
fn share_at_its_best(count: Size, settings: Settings) -> F64 {
  var rounds = 0
  for seed in 0..20 {
    var world = World.new(six_chances, seed).with_group(count, settings, 8800)
    expect world.run_and_watch(2000) < 0.01
    world.remove_best_placed()
    _ = world.run(3000)
    for _ in 0..50 {
      _ = world.run(100)
      if world.is_at_its_best() { rounds += 1 }
    }
  }

  F64(rounds) / 1000.0
}

test "with the advised memories, agents stay on different options and move up" {
  (window, stale_age) = each(
    (some(50), none),
    (none, some(1800)),
    (some(50), some(1800)),
    (some(100), some(2000)),
    (some(1 << 56), some(1 << 56)),
  )

  expect share_at_its_best(each(2, 4, 6), Settings { ..advised(6), window, stale_age }) >= 0.9
}

test "with short memories, agents stay on different options, but often on the wrong ones" {
  (window, stale_age) = each((some(1), none), (some(3), some(2000)), (none, some(100)))
  expect 0.35 < share_at_its_best(4, Settings { ..advised(6), window, stale_age }) < 0.75
}

test "an option that fails for a while is left, and only a stale age brings the agent back" {
  (stale_age, held) = each((none, [1]), (some(2000), [3]))
  settings = Settings { ..forgets, stale_age }
  var world = World.new(six_chances, each(0..5)).with_group(1, settings, 18_800)
  world.means[3] = 0.0
  _ = world.run(500)
  world.means[3] = six_chances[3]
  _ = world.run(10_000)
  expect world.held() == held
}
