// A world for agents to share. Each option pays 1 with a chance of its own, and otherwise 0.

import chairs { Agent, Settings }
import random

pub data World { chances: List<F64>, agents: List<Agent> = [], rng: random.Rng }

pub fn World.new(chances: [F64], seed: Int) -> World { World { chances, rng: random.new(seed) } }

pub fn World.join(edit self, count: Size, settings: Settings) {
  for _ in 0..count { @agents.push(Agent.new(settings)) }
}

// Plays some rounds, and returns the share of the agents' choices that collided.
pub fn World.run(edit self, rounds: Size) -> F64 {
  var collisions = 0
  for _ in 0..rounds {
    var users = List.filled(@chances.size, 0), choices = List<Size>()
    for edit agent in @agents { choices.push(agent.choose(@rng.next())) }
    for option in choices { users[option] += 1 }

    for at, option in choices {
      if users[option] > 1 {
        collisions += 1
        @agents[at].observe(:collision)
      } else {
        @agents[at].observe(:reward(if @rng.chance(@chances[option]) { 1.0 } else { 0.0 }))
      }
    }
  }

  F64(collisions) / F64(rounds * @agents.size)
}

// The options that agents hold, in order. One that's held twice is listed twice.
pub fn World.held(self) -> List<Size> { @agents.filter_map(agent => agent.held_option()).sorted() }
