// Three radios share six channels. They learn which are best and take one each, and when one radio
// is switched off, the others notice. Only this program knows how good each channel is.

import chairs { Agent, Settings }
import random

// The chance that a packet gets through on each channel, if one radio has it to itself.
const quality = [0.45, 0.8, 0.1, 0.95, 0.25, 0.62]

data Radio { name: Text, agent: Agent, rng: random.Rng }

fn run(edit radios: [Radio], edit noise: random.Rng, rounds: Size) {
  for _ in 0..rounds {
    var channels = List<Size>()
    for edit radio in radios { channels.push(radio.agent.choose(radio.rng.next())) }

    for at, channel in channels {
      if channels.count(other => other == channel) > 1 {
        radios[at].agent.observe(:collision)
      } else {
        radios[at].agent.observe(:reward(if noise.chance(quality[channel]) { 1.0 } else { 0.0 }))
      }
    }
  }
}

fn report(title: Str, radios: [Radio]) {
  Console.print(title)
  for radio in radios {
    agent = radio.agent
    var line = "  {radio.name}: {agent.phase().name}, counted {agent.estimated_agents()} radios"
    if agent.held_option() is some(channel) and agent.mean_reward(channel) is some(mean) {
      line += ", holds channel {channel} (mean reward {mean.to_fixed(2)})"
    }

    Console.print(line)
  }
}

fn main() {
  settings = Settings { options: quality.size, explore_rounds: 1200 }

  // Fixed seeds make every run the same. Real radios each need a seed that no other has.
  var noise = random.new(0), radios = List<Radio>()
  for at, name in ["Ann", "Bob", "Cat"] {
    radios.push(Radio { name, agent: Agent.new(settings), rng: random.stream(1, at) })
  }

  run(edit radios, edit noise, 1200)
  report("After exploring for 1200 rounds:", radios)

  run(edit radios, edit noise, 50)
  report("50 rounds later:", radios)

  radios.retain(radio => radio.agent.held_option() != 3)
  run(edit radios, edit noise, 1000)
  report("1000 rounds after the radio on channel 3 was switched off:", radios)
}
