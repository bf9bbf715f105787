// A world for agents to share. Each option's rewards have a mean of their own.

import chairs { Agent, Settings }
import random

// A reward is either 1 or 0, or else is spread evenly up to some distance either side of the mean.
pub type Noise = one_or_zero | spread(F64)

pub data World {
  means: List<F64>,
  noise: Noise,
  // How much more each agent gets from the option that has its own number.
  favorite_bonus: F64 = 0.0,
  agents: List<Agent> = [],
  rng: random.Rng,
  // All the rewards so far.
  earned: F64 = 0.0,
}

pub fn World.new(means: [F64], seed: Int, noise: Noise = :one_or_zero) -> World {
  World { means, noise, rng: random.new(seed) }
}

// Each option's chance of paying 1. From best to worst, they're 3, 1, 5, 0, 4 and 2.
pub const six_chances = [0.45, 0.8, 0.1, 0.95, 0.25, 0.62]

// Each option pays 1 more than the one before, on average.
pub fn rising_world(options: Size, seed: Int) -> World {
  World.new(List.filled_by(options, option => F64(option)), seed, :spread(1.0))
}

pub fn World.join(edit self, count: Size, settings: Settings) {
  for _ in 0..count { @agents.push(Agent.new(settings)) }
}

// The world once some agents have joined together, explored, and played some more rounds.
pub fn World.with_group(take self, count: Size, settings: Settings, more_rounds: Size) -> World {
  var world = self
  world.join(count, settings)
  _ = world.run(settings.explore_rounds + more_rounds)
  world
}

fn World.draw_reward(edit self, option: Size) -> F64 {
  match @noise {
    :one_or_zero => if @rng.chance(@means[option]) { 1.0 } else { 0.0 }
    :spread(distance) => @means[option] + distance * (2.0 * @rng.float() - 1.0)
  }
}

// Plays some rounds, and returns the share of the agents' choices that collided.
pub fn World.run(edit self, rounds: Size) -> F64 {
  var collisions = 0
  for _ in 0..rounds {
    var users = List.filled(@means.size, 0), choices = List<Size>()
    for edit agent in @agents { choices.push(agent.choose(@rng.next())) }
    for option in choices { users[option] += 1 }

    for at, option in choices {
      if users[option] > 1 {
        collisions += 1
        @agents[at].observe(:collision)
      } else {
        reward = @draw_reward(option) + if option == at { @favorite_bonus } else { 0.0 }
        @earned += reward
        @agents[at].observe(:reward(reward))
      }
    }
  }

  F64(collisions) / F64(rounds * @agents.size)
}

// Plays some rounds, and returns the group's share of what the best options would pay it.
pub fn World.run_and_score(edit self, rounds: Size) -> F64 {
  before = @earned
  _ = @run(rounds)
  (@earned - before) / (F64(rounds) * @means.sorted().last_items(@agents.size).sum())
}

// The options that agents hold, in order. One that's held twice is listed twice.
pub fn World.held(self) -> List<Size> { @agents.filter_map(agent => agent.held_option()).sorted() }

// Whether each agent holds an option that no other does.
pub fn World.is_shared_out(self) -> Bool {
  var is_taken = List.filled(@means.size, false)
  for agent in @agents {
    option = agent.held_option() else return false
    if replace(edit is_taken[option], true) { return false }
  }

  true
}

// Whether they do, and no vacant option is truly better than one that's held.
pub fn World.is_at_its_best(self) -> Bool {
  held_means = @held().map(option => @means[option]).sorted()
  @is_shared_out() and held_means == @means.sorted().last_items(@agents.size)
}

// Takes away an agent that holds the best of the held options.
pub fn World.remove_best_placed(edit self) {
  best = @held().max_by(option => @means[option]) else panic("someone holds an option")
  @agents.retain(agent => agent.held_option() != best)
}

// Plays some rounds, and returns the share of them after which some agent had no option to itself.
pub fn World.run_and_watch(edit self, rounds: Size) -> F64 {
  var unsettled = 0
  for _ in 0..rounds {
    _ = @run(1)
    if not @is_shared_out() { unsettled += 1 }
  }

  F64(unsettled) / F64(rounds)
}

// Plays until something is true of the world, and returns false if that takes too many rounds.
pub fn World.reaches(edit self, goal: fn(World) -> Bool, rounds: Size) -> Bool {
  for _ in 0..rounds {
    if goal(self) { return true }
    _ = @run(1)
  }

  goal(self)
}

// A busy agent misses the news.
pub fn ask(edit agent: Agent, option: Size) {
  agent.request_check(option) catch _ {}
}
